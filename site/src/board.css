.board { width: min(1040px, 100vw - 24px); max-width: none; max-height: calc(100dvh - 24px); padding: 16px 20px }
.sheet {
  display: grid; gap: 12px 20px;
  grid-template: "title title" auto "bar lease" auto "field lease" auto "field paints" 1fr "field end" auto / minmax(0, 1fr) 280px;
}
.sheet h2 { grid-area: title; margin: 0; outline: none }
.lease { grid-area: lease; display: grid; grid-template-columns: minmax(0, 1fr) 64px; gap: 8px }
.lease label { gap: 2px }
.lease input { width: 100%; min-width: 0 }
.bar { grid-area: bar; display: flex; align-items: center; justify-content: space-between; gap: 8px }
.bar :global([role=tablist]) { min-width: 0; margin: 0 }
.tools { grid-area: paints }
.tools p { margin-top: 10px; color: var(--muted-foreground); font-size: .8rem }

/* A finger can't scroll from the field, so all of it has to fit on the screen. */
.field { grid-area: field; justify-self: center; width: min(100%, (100dvh - var(--rest, 200px)) * 16 / 11) }

.sheet footer {
  grid-area: end; position: sticky; bottom: 0; display: flex; flex-wrap: wrap; gap: 0 8px;
  margin: 0; padding: 0; background: var(--panel);
}
.sheet footer p { flex: 1 1 100%; font-weight: 600 }
.sheet footer button { flex: 1; margin-top: 4px }

@media (hover: none), (width <= 860px) and (height <= 760px) {
  .by-keys { display: none }
}

@media (max-width: 860px), (max-height: 570px) {
  .board { width: 100vw; height: 100dvh; max-height: none; margin: 0; padding: 8px; border: 0; border-radius: 0 }
  .sheet { gap: 6px 12px; min-height: 100% }
  .bar :global([role=tablist]) { gap: 12px }
  .bar :global([role=tab]) { font-size: .8rem }
}

@media (width >= 560px) and (height <= 570px) {
  .sheet { --rest: 90px; grid-template: "bar lease" auto "field lease" auto "field paints" 1fr "field end" auto / minmax(0, 1fr) 232px }
  .sheet h2 { position: absolute; clip-path: inset(50%) }
  .tools p:not(.by-keys) { display: none }
}

@media (width < 560px), (width <= 860px) and (height > 570px) {
  .sheet { grid-template: "title" auto "lease" auto "bar" auto "field" auto "paints" 1fr "end" auto / minmax(0, 1fr) }
}
