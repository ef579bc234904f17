.editor {
  display: flex; flex-direction: column; gap: 8px; padding: 12px;
  border: 1px solid var(--rule); border-radius: 12px; background: var(--panel);
}

.order-card {
  display: flex; align-items: center; gap: 6px; min-height: 30px; padding: 0 8px;
  border: 1px solid var(--edge); border-bottom-width: 2px; border-radius: 7px;
  background: var(--face); color: var(--foreground); font-weight: 600; white-space: nowrap;
}
.pace { --face: light-dark(#e4efcb, #33421f); --edge: light-dark(#93ad62, #64803c) }
.plow { --face: light-dark(#f6dac0, #52331b); --edge: light-dark(#c98f5c, #96602f) }
.block { --face: light-dark(#d9e8f2, #24394a); --edge: light-dark(#82a9c4, #4a7390) }

.deck { display: grid; grid-template-columns: repeat(3, 1fr); gap: 6px }
.deck .order-card { justify-content: center; min-height: 40px; padding: 0 4px; transition: translate .1s }
.deck .order-card:hover { translate: 0 -2px }
.deck .order-card:active { translate: 0 1px }

.toolbar { display: flex; align-items: center; gap: 2px; padding-top: 6px; border-top: 1px solid var(--rule) }
.card-count { margin: 0 auto 0 8px; color: var(--muted-foreground) }
.editor > button { flex: none }
.no-cards { padding: 24px 16px; color: var(--muted-foreground); text-align: center }

.routine { flex: 1; gap: 0; min-height: 0; margin-left: -10px; padding: 2px; overflow: auto }
.routine > :global(li) { min-height: 0; margin: 0; padding: 0; gap: 2px; border: 0; background: none; box-shadow: none }

/* A rail runs down the side of each block that a line is in. */
.line {
  flex: 1; position: relative; min-width: 0; margin-left: 14px; padding: 1.5px 0 1.5px calc(var(--depth) * 14px);
  background: repeating-linear-gradient(90deg, #0000 0 3px, #82a9c4 3px 7px, #0000 7px 14px)
    0 0 / calc(var(--depth) * 14px) 100% no-repeat;
}
.line .order-card { flex-wrap: wrap; gap: 2px 5px; padding-block: 1px; cursor: pointer }
.line:has(.closing) .line-number { top: 4px }
.line-number {
  position: absolute; top: 8px; left: -20px; width: 16px;
  color: var(--muted-foreground); font-size: .7rem; text-align: end;
}
.line .closing { width: 84px; min-height: 22px; font-size: .8rem; font-weight: 400 }
.line select {
  width: auto; min-width: 0; height: 24px; min-height: 0; padding: 0 24px 0 6px; field-sizing: content;
  background-color: var(--panel); font-size: .85rem; font-weight: 400;
}

.line-tools { display: flex; margin: 0 -6px 0 auto }
.line-tools button { display: grid; place-items: center; width: 24px; height: 22px; border-radius: 5px }
.line-tools button:hover { background: #8884 }
.line:not(:hover, :focus-within) .line-tools { opacity: .45 }

/* A pointer can press the card itself, so this button only shows for the keyboard. */
.line-tools .add-under:not(:focus-visible) { width: 1px; opacity: 0 }

/* A handle is centered on its row, so in the cursor's row it's raised by the cursor's height. */
.routine { --cursor-height: 1.35rem }
.routine > :global(li:has(.cursor) > .sortable-handle) { margin-bottom: calc(var(--cursor-height) + 3px) }

.cursor {
  height: var(--cursor-height); overflow: hidden; white-space: nowrap;
  margin: 3px 0 0 calc((var(--depth-below) - var(--depth)) * 14px); padding: 1px 8px;
  border: 1px dashed var(--primary-text); border-radius: 7px; color: var(--primary-text); font-size: .75rem;
}

.line[aria-current] .order-card { border-color: var(--gold); box-shadow: 0 0 0 2px var(--gold) }

@media (max-width: 1240px) {
  .deck .order-card { gap: 4px; font-size: .85rem }
}

@media (max-height: 570px) {
  .editor { gap: 4px; padding-block: 8px }
  .deck { gap: 4px }
  .deck .order-card { min-height: 34px }
}
