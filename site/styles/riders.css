.workday { display: grid; grid-template-columns: minmax(0, 1fr) 21rem; align-items: start; gap: 1rem; max-width: 92rem; margin: 0 auto; padding: 0.6rem 1.25rem 0.75rem }
.stops { display: grid; grid-template-columns: repeat(auto-fit, minmax(16.5rem, 1fr)); align-items: start; gap: 0.75rem }

.destination h2 { display: flex; align-items: center; gap: 0.5rem; margin-bottom: 0.3rem; font-size: 1.1rem; text-transform: uppercase }
.destination h2 small { padding: 0 0.45rem; border-radius: 4px; background: var(--ink); color: var(--yellow); font-size: 0.75rem; letter-spacing: 0.04em }
.destination ul { display: grid; gap: 0.4rem; margin: 0; padding: 0; list-style: none; outline: none }
.destination.is-passed h2 { color: var(--faint) }

.rider { --portrait: 3.1rem; position: relative; margin: 0; border: 2px solid var(--line); border-radius: 12px; background: var(--sheet) }
.rider.is-owed, .rider.is-fare_due { border-color: var(--ink) }
.rider.is-waiting_ahead { border-style: dashed; background: none }
.rider.is-waiting_ahead .portrait, .is-passed .portrait { background: #e6dabd }
.is-passed .rider { border-color: transparent; background: #efe5cd }

.rider .who { display: flex; justify-content: start; align-items: center; gap: 0.6rem; width: 100%; padding: 0.35rem 0.6rem 0; text-align: left }
.rider .who:hover { background: none }
.rider .who[aria-disabled="true"] { opacity: 1; cursor: default }
.rider.is-owed:has([aria-pressed="false"]:hover) { background: #fff5d1 }
.rider.is-owed:has([aria-pressed="true"]) { background: #ffdf75; box-shadow: 3px 3px 0 var(--ink) }
.rider .who[aria-pressed="true"] { background: none; color: inherit }
.rider.is-joined { border-color: #d9a200; background: #fff5d1 }

/* An empty ring marks the passengers who can be picked, and it's ticked once they are. */
.is-owed .who::after { content: ""; flex: none; align-self: start; width: 1.25rem; height: 1.25rem; margin: 0.25rem 0 0 auto; border: 2px solid var(--ink); border-radius: 50%; color: var(--yellow); font-size: 0.75rem; line-height: 1rem; text-align: center }
.is-owed .who[aria-pressed="true"]::after { content: "✓"; background: var(--ink) }

.about { display: grid; min-width: 0; line-height: 1.35 }
.name-line { display: flex; flex-wrap: wrap; align-items: center; gap: 0 0.4rem }
.wish { color: var(--faint); font-size: 0.85rem }

.wish.is-granted { color: var(--good) }
.wish.is-granted::before { content: "✓ " }
.tie { color: var(--tone); font-size: 0.78rem; font-weight: 700; line-height: 1.2 }
.has-news { position: absolute; top: -0.5rem; right: 0.5rem; padding: 0 0.45rem; border-radius: 1rem; background: #c2276b; color: #fff; font-size: 0.72rem; font-weight: 700; rotate: 3deg; pointer-events: none }

.money { display: flex; align-items: center; justify-content: space-between; gap: 0.5rem; min-height: 2.5rem; padding: 0 0.6rem 0.1rem; font-size: 0.85rem }
.money button { --note-width: 2.5rem; flex: 0 1 auto; gap: 0.4rem; min-width: 0; height: auto; min-height: 1.8rem; margin-block: 0.2rem; padding: 0.15rem 0.4rem 0.15rem 0.5rem; font-weight: 700 }
.money button .notes { flex-wrap: wrap }
.money .pay { border: 1px solid var(--ink); background: #fff }
.money .pay:hover { background: var(--yellow) }
.money .take { border-color: var(--ink); background: var(--yellow); color: var(--ink) }
.account { line-height: 1.15 }
.account b { font: 800 1.15rem var(--font-heading); white-space: nowrap }
.account small { display: block; font-size: 0.75rem; font-weight: 700 }
.is-fare_due .account { text-align: right }
.is-waiting_ahead .account { color: var(--faint) }
.is-settled .account { color: var(--good) }
.is-left_unpaid .account, .no-change { color: var(--bad); font-weight: 700 }

@media (max-width: 76rem) {
  .workday { display: block; padding: 0 }
  .stops { padding: 0.75rem }
}

@media (max-width: 53rem) {
  .destination.is-passed { order: 1 }
}
