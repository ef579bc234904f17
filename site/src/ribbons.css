.goals { display: flex; flex: none; gap: 14px; margin: 0; padding: 0; list-style: none }
.goals li { display: grid; grid-template-columns: auto auto; gap: 0 4px; margin: 0; line-height: 1.25 }
.goals :global(svg) { grid-row: span 2; width: 30px; height: 30px; color: var(--muted-foreground); stroke-width: 1.2 }
.goals .won :global(svg) { color: #8a5c10; fill: var(--gold); animation: pin .6s }
.goals strong { font-size: .85rem }
.goals small { color: var(--muted-foreground); font-size: .75rem }

.pips { display: flex; gap: 3px }
.pips span { width: 7px; height: 7px; border-radius: 50%; background: #8889 }
.pips .won { background: var(--gold) }

@keyframes pin { from { scale: 2.2; rotate: -25deg; opacity: 0 } }

@media (max-width: 860px) {
  .goals { flex: 1 1 100%; justify-content: space-between; gap: 4px }
  .goals li { gap: 0 1px }
  .goals :global(svg) { width: 22px }
  .goals small { font-size: .68rem }
}
