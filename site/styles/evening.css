.evening { display: grid; grid-template-columns: 1fr 1fr 1.35fr; align-items: start; gap: 0.9rem 1rem; max-width: 80rem; margin: 0 auto; padding: 0.9rem 1.25rem 2rem }
.evening > header { grid-column: 1 / -1; display: flex; flex-wrap: wrap; align-items: center; justify-content: space-between; gap: 0.5rem }
.evening .stack { --gap: 0.9rem }
.evening h2 { font-size: 1.9rem; text-transform: uppercase }
.evening > header button { height: 2.75rem; padding-inline: 1.5rem; font-size: 1rem }

.outing { --portrait: 2.6rem; display: grid; gap: 0.25rem; font-size: 0.85rem; line-height: 1.35 }
.outing .notes { margin-left: 1.1rem; rotate: -5deg }
.destination .outing { margin-bottom: 0.4rem; padding: 0.5rem 0.7rem; border-radius: 12px; background: #ffe9a6 }

.opinions ul { margin: 0; padding: 0; list-style: none }
.opinions li { display: flex; justify-content: space-between; gap: 1rem; margin: 0; padding: 0.3rem 0; border-top: 1px solid var(--line); line-height: 1.3 }
.opinions small { display: block; color: var(--faint) }

.favors-done ul { display: grid; gap: 0.5rem; margin: 0; padding: 0; list-style: none }
.favors-done li { --portrait: 2.6rem; display: flex; gap: 0.6rem; margin: 0; font-size: 0.9rem; line-height: 1.3 }
.favors-done q { color: var(--faint); font: italic 0.88rem/1.25 Georgia, serif }

.accounts table { min-width: 0; font-size: 0.85rem }
.accounts :is(th, td) { height: auto; padding: 0.3rem 0.4rem }
.has-swaps table { table-layout: auto }
.has-swaps th, .has-swaps th * { white-space: normal }
.has-swaps th { vertical-align: bottom }
.balance { display: grid; gap: 0.1rem; margin: 0; font-size: 0.9rem }
.balance div { display: flex; justify-content: space-between }
.balance :is(dt, dd) { margin: 0; color: inherit; font: inherit }
.balance div:last-child { padding-top: 0.25rem; border-top: 2px solid var(--ink); font-weight: 700 }

@media (max-width: 60rem) {
  .evening { grid-template-columns: minmax(0, 1fr); padding-inline: 0.75rem }
  .evening h2 { font-size: 1.4rem }
}

/* Eight columns fit a narrow sheet only with their headings on end. */
.accounts { container-type: inline-size }
@container (max-width: 27rem) {
  .has-swaps th > * { writing-mode: vertical-rl; rotate: 180deg; white-space: nowrap }
}
