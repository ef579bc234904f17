.map-key { display: flex; flex-wrap: wrap; gap: 4px 14px; margin: 0; padding: 0; list-style: none }
.map-key li { display: flex; align-items: center; gap: 6px; margin: 0; font-size: .8rem }

.rules { width: min(780px, 100vw - 24px); max-width: none }
.rules h2 { outline: none }
.topics { display: grid; grid-template-columns: repeat(auto-fit, minmax(260px, 1fr)); gap: 16px 28px; margin-bottom: 12px }
.topics section { display: grid; align-content: start; gap: 6px }
.topics h3 { color: var(--primary-text); font-size: 1.1rem }
.saying { margin-bottom: 12px; font: italic 1.15rem/1.45 var(--font-heading) }
