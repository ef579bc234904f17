.canvas { margin: 0; padding: 0 }
.canvas svg {
  display: block; width: 100%; border-radius: 10px; cursor: crosshair;
  touch-action: none; user-select: none; -webkit-user-select: none;
}
svg { stroke-linecap: round; stroke-linejoin: round }

/* The outer ring is in shade, and only the squares that take paint are ruled. */
.ring { fill: none; stroke: #14200e73; stroke-width: 40; stroke-linejoin: miter }
.label rect { fill: none }
.label.hedge rect { stroke: #f8f0d838 }
.label text { fill: #3a2410; font-size: 20px; font-weight: 700; text-anchor: middle }
.label.stubble text { stroke: #fff6e0b0; stroke-width: 3; paint-order: stroke }
.label.grass text { fill: #33501f; font-size: 17px; font-weight: 400 }

.nib { fill: none; stroke-width: 4; filter: drop-shadow(0 0 2px #000) }
svg:focus .nib { stroke: #fff }

.paints { display: grid; align-content: start; gap: 4px }
.paints small { color: var(--muted-foreground) }
.grounds { display: grid; grid-template-columns: repeat(3, 1fr); gap: 4px }
.depths { display: grid; grid-template-columns: repeat(5, 1fr); gap: 4px }
.pot {
  display: flex; align-items: center; justify-content: center; gap: 4px; min-width: 0; padding: 3px;
  border: 2px solid var(--rule); border-radius: 8px; font-size: .8rem; font-weight: 600;
}
.pot svg { flex: none; width: 32px; height: 32px; border-radius: 4px }
.pot:hover { border-color: var(--gold) }
.pot[aria-pressed=true] { border-color: var(--primary); background: light-dark(#fbe8a6, #4a3c10) }

@media (max-height: 570px) {
  .pot { padding: 1px }
  .pot svg { width: 24px; height: 24px }
}
