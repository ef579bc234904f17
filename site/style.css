@import "stet/look";

@palette { color: #9a4a1c; gray: warm }

:root {
  --font-heading: "Iowan Old Style", "Palatino Linotype", Palatino, Georgia, serif;
  --radius: 8px;
  --paper: light-dark(#f5eddb, #1f1b15);
  --panel: light-dark(#fffaee, #2a251d);
  --rule: light-dark(#dccfb0, #463e30);
  --secondary: light-dark(#fffaee, #352e23);
  --muted-foreground: light-dark(#5e5443, #bdb29c);
  --gold: #e0a820;
}

html, body { background: var(--paper) }
h1, h2, h3, p { margin: 0 }
dialog { background: var(--panel); color: var(--foreground); overflow-wrap: break-word }
.toast { overflow-wrap: anywhere }
dialog h2 { margin-bottom: 12px; font-size: 1.4rem }
button:not(.primary, .ghost, .plain, .link, [role=tab], [role^=menuitem], li *) { box-shadow: inset 0 0 0 1px var(--rule) }
h2, h3 { font-family: var(--font-heading) }

/* The frame of the page */

.masthead {
  display: flex; flex-wrap: wrap; align-items: center; gap: 8px 24px;
  padding: 8px 20px; background: #2f4526; color: #f8f0d8;
}
.masthead hgroup { display: grid; gap: 0 }
.masthead h1 { font-size: 1.45rem; line-height: 1.1; color: inherit }
.masthead hgroup p { margin: 0; color: #cfdcb4; font-size: .8rem }
.masthead-tools > button { color: inherit }
.masthead-tools > button:hover { background: #ffffff22 }
.masthead nav { display: flex; gap: 4px; margin-inline: auto }
.masthead nav > button {
  display: grid; place-content: center; justify-items: center; gap: 3px;
  width: 42px; height: 42px; border-radius: 8px; color: inherit; font-weight: 600; line-height: 1;
}
.masthead nav > button:hover { background: #ffffff22 }
.masthead nav > button[aria-current] { background: #f8f0d8; color: #2f4526 }
.masthead nav > .my-farms { min-width: 46px; font-size: .8rem; line-height: 1.1; text-align: center; white-space: normal }
.farm-list { --popover: var(--panel) }
.farm-list .farm-name { flex: 1; max-width: 60vw; overflow: hidden; text-overflow: ellipsis; white-space: nowrap }
.masthead :is(nav, .masthead-tools) > :focus-visible { outline-color: var(--gold) }

main {
  display: grid; grid-template: "editor brief" auto "editor stage" auto "editor report" 1fr / 410px minmax(0, 1fr);
  gap: 12px 20px; max-width: 1560px; margin: auto; padding: 16px 20px;
}
.brief { grid-area: brief }
.stage { grid-area: stage; display: grid; gap: 10px }
.report {
  grid-area: report; display: grid; grid-template-columns: minmax(0, 3fr) minmax(0, 2fr);
  align-items: start; gap: 12px;
}
.panel {
  display: grid; grid-template-columns: minmax(0, 1fr); gap: 8px; padding: 12px;
  border: 1px solid var(--rule); border-radius: 12px; background: var(--panel);
}
.editor { grid-area: editor; position: sticky; top: 16px; height: calc(100dvh - 90px) }

.brief { display: flex; align-items: center; justify-content: space-between; gap: 8px 24px }
.brief > div > h2 { font-size: 1.5rem; overflow-wrap: anywhere }
.brief h2 small { margin-left: 10px; font: 500 .85rem var(--font-sans); color: var(--muted-foreground); white-space: nowrap }
.farm-tools { display: flex; flex-wrap: wrap; gap: 4px 16px }
.no-marks { display: grid; flex: none }

/* The large map, and the small ones that are its tabs */

.fields { display: grid; grid-template-columns: minmax(0, 3.75fr) minmax(0, 1fr); gap: 12px }
.fields .big-map { align-self: start; margin: 0; padding: 0; border-radius: 12px; overflow: hidden }
.fields [role=tablist] {
  display: grid; align-content: space-between; gap: 6px;
  margin: 0; padding: 0; border: 0; box-shadow: none; overflow: visible;
}
.fields [role=tab] {
  display: grid; grid-template-columns: 1fr auto; gap: 0; height: auto; margin: 0; padding: 0;
  border: 2px solid var(--rule); border-radius: 10px; overflow: hidden; box-shadow: none;
  background: var(--panel); font-size: .8rem; text-align: start;
}
.fields [role=tab][aria-selected=true] { border-color: var(--primary) }
.fields [role=tab] svg { grid-column: 1 / -1; width: 100%; height: auto }
.field-crop { font-weight: 700 }
.fields [role=tab] span { padding: 2px 7px; overflow: hidden; text-overflow: ellipsis }

@media (max-width: 1240px) {
  .masthead nav { gap: 1px }
  .masthead nav > button { width: 38px }
  main { grid-template-columns: 370px minmax(0, 1fr) }
  .brief { flex-wrap: wrap }
  .report { grid-template-columns: minmax(0, 1fr) }
}

@media (max-width: 860px) {
  .masthead { gap: 6px; justify-content: space-between; padding: 8px 12px }
  .masthead h1 { font-size: 1.2rem }
  .masthead hgroup p { display: none }
  .masthead-tools > button { padding-inline: 8px }

  main { gap: 10px; padding: 12px }
  .fields { display: contents }
  .fields [role=tablist] { grid-template-columns: repeat(3, minmax(0, 1fr)) }
}

/* A low screen has no room for the map above the editor, so they stay side by side. */
@media (560px <= width <= 860px) and (height <= 570px) {
  .masthead nav { flex: 1; gap: 0; max-width: 340px }
  .masthead nav > button { flex: 1; width: auto }

  main { grid-template: "editor brief" auto "editor stage" 1fr "report report" auto / 336px minmax(0, 1fr) }
  .big-map > svg { max-height: 60dvh }
  .fields [role=tablist] { order: 1 }
  .editor { top: 12px; height: calc(100dvh - 82px); min-height: 290px }
}

@media (560px <= width <= 640px) and (height <= 570px) {
  .masthead h1 { width: 5em; font-size: 1rem }
}

/* In one column, the large map stays at the top, so that the trail can be seen while editing. */
@media (width < 560px), (width <= 860px) and (height > 570px) {
  html { scroll-padding-top: calc(min(60vw, 36dvh) + 60px) }
  .masthead nav { order: 1; width: 100%; gap: 0 }
  .masthead nav > button { flex: 1 }

  main { display: flex; flex-direction: column }
  .stage { display: contents }
  .fields .big-map { position: sticky; top: 0; z-index: 5; align-self: stretch }
  .big-map > svg { max-height: 36dvh }
  .editor { position: static; height: auto; max-height: 60dvh; min-height: 340px }
}

/* A name needs a small map's whole width, so the percentage sits on the map's corner. */
@media (width < 560px) {
  .fields [role=tab] { position: relative; align-content: start }
  .fields [role=tab] .field-name { padding-inline: 5px; white-space: normal }
  .fields [role=tab] .field-crop {
    position: absolute; top: 0; right: 0; padding: 0 4px;
    border-bottom-left-radius: 6px; background: var(--panel);
  }
}

@media (prefers-reduced-motion: reduce) {
  *, ::before, ::after { animation: none !important; transition: none !important }
}
