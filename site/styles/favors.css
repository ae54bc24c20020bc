.favor-status { color: var(--favor); font-size: 0.85rem; font-weight: 700 }
.favor-status.is-used { color: var(--faint); font-weight: 400 }

.favor { display: flex; flex-wrap: wrap; align-items: center; gap: 0.2rem 0.3rem; margin-inline: 0.6rem; padding-block: 0.25rem; border-top: 1px dashed var(--line); line-height: 1.25 }
.favor .favor-status { margin-right: auto; font-size: 0.75rem }
.favor button { height: auto; min-height: 1.8rem; padding: 0.15rem 0.35rem; border: 1px solid var(--favor); background: #fff; color: var(--favor); font-size: 0.75rem; font-weight: 700 }
.favor button:hover { background: var(--favor); color: #fff }
.favor q { flex-basis: 100%; font: italic 0.88rem/1.25 Georgia, serif }
.sent-for { color: var(--favor); font-size: 0.78rem; font-weight: 700; line-height: 1.2 }

.word-hunch:has(p) { padding: 0.55rem 0.7rem; border-radius: 10px; background: var(--paper); color: var(--favor); font-size: 0.95rem; font-weight: 700; line-height: 1.35 }

.favors-earned dl { display: grid; grid-template-columns: auto 1fr; align-items: baseline; gap: 0.3rem 0.8rem; margin: 0 }
.favors-earned :is(dt, dd) { margin: 0; color: inherit; font-size: 0.85rem }

dialog.news .favor-status { margin: -0.4rem 1rem 0; font-size: 0.95rem }
