dialog { border: 2px solid var(--ink); background: var(--sheet); color: var(--ink) }
dialog:is(.news, .help, .word) { display: grid; gap: 0.7rem; width: 38rem; max-width: calc(100vw - 1.5rem) }
dialog:is(.news, .help, .word) > * { margin: 0 }
dialog:is(.news, .help, .word) h2 { font-size: 1.6rem; text-transform: uppercase; outline: none }
dialog.news .stage { animation: stamp 0.35s 0.4s backwards }

dialog.help { font-size: 0.92rem }
.help h3 { font-size: 1.1rem; text-transform: uppercase }
.tempers { display: grid; grid-template-columns: auto 1fr; align-items: baseline; gap: 0.2rem 0.6rem }
.tempers :is(dt, dd) { margin: 0 }

@keyframes stamp { from { opacity: 0; scale: 2.2 } }
