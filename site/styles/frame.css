.top-bar { display: flex; flex-wrap: wrap; align-items: center; gap: 0.25rem 1.5rem; padding: 0.35rem 1.25rem; background: var(--ink); color: var(--paper) }
.top-bar h1 { font-size: 1.35rem; text-transform: uppercase }
.top-bar em { color: var(--yellow); font-style: normal }

.top-bar [role="tablist"] { gap: 0.25rem; margin: 0; border: 0; box-shadow: none }
.top-bar [role="tab"] { height: 2rem; min-height: 0; margin: 0; padding: 0 0.8rem; border: 0; border-radius: 1rem; box-shadow: none; color: var(--paper); font-weight: 700 }
.top-bar [role="tab"][aria-selected="true"] { background: var(--yellow); color: var(--ink) }
.top-bar :focus-visible { outline-color: #fff }
main [role="tabpanel"] { margin: 0; padding: 0 }

.scores { display: flex; gap: 1.5rem; margin: 0 0 0 auto }
.scores div { display: block }
.scores dt { color: #c9bda4; font-size: 0.7rem; line-height: 1.2 }
.scores dd { margin: 0; font: 800 1.1rem/1.15 var(--font-heading) }

.tools { display: flex }
.tools button { color: var(--paper) }
.tools button:hover { background: #ffffff26; color: var(--yellow) }

.headline { padding: 0.3rem 1rem; border-block: 3px solid var(--ink); background: var(--yellow); font-size: 0.88rem; font-weight: 700; text-align: center }

.toasts { --toasts-inset: 4rem 1rem auto auto }

/* A notice has no button of its own (notices.stet). Nor does it fade in, since a held key replaces it
   too often for that to finish. */
.toast > :is(button:empty, kbd) { display: none }
.toast { animation: none; transition: none }

/* Several warnings would reach the evening's button. So there only the newest shows, and it
   scrolls away with the street. A plain rule loses to the widget's own position. */
.app:has(.evening) .toasts { position: absolute !important }
.app:has(.evening) .toast:has(~ .toast) { display: none }

@media (max-width: 60rem) {
  .top-bar { column-gap: 0.5rem; padding-inline: 0.75rem }
  .top-bar h1 { display: none }
  .tools { margin-left: auto }
  .scores { order: 1; justify-content: space-between; width: 100%; margin: 0 }
}
