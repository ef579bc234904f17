.verdict {
  display: flex; align-items: center; justify-content: space-between; gap: 12px; padding: 8px 12px;
  border-radius: 8px; background: light-dark(#f7dcd0, #4a261a);
}
.verdict.paid { background: light-dark(#fbe8a6, #4a3c10) }
.verdict.unjudged { background: var(--paper) }
.verdict strong { display: block; font: 700 1.15rem var(--font-heading) }
.verdict :global(button) { flex: none }

/* Each year's button fills from the bottom, so that the row is also a bar chart. */
.years { display: flex; gap: 4px }
.years button {
  flex: 1; display: grid; justify-items: center; min-width: 0; padding: 3px 0; line-height: 1.3;
  border: 1px solid var(--rule); border-radius: 6px; white-space: nowrap;
  background: linear-gradient(to top, #e0a82077 var(--percent), #0000 0);
}
.years button:hover { border-color: var(--gold) }
.years button[aria-pressed=true] { border-color: var(--primary); box-shadow: 0 0 0 1px var(--primary) }

.ledger { --row-background: var(--panel); border: 0; background: none }
.ledger :global(:is(th, td)) { height: 28px; padding: 2px 6px; background: none; white-space: nowrap }

@media (max-width: 860px) {
  .years { gap: 2px; font-size: .75rem }
  .ledger :global(:is(th, td)) { padding-inline: 3px; font-size: .72rem }
  .ledger :global(:is(th, td):nth-child(3)) { display: none }
}
