.pouch { position: sticky; top: 0.5rem; display: grid; gap: 0.6rem; margin-top: 0.2rem; padding: 0.7rem 0.9rem 0.9rem; border: 2px solid var(--ink); border-radius: 14px; background: var(--sheet); box-shadow: 4px 4px 0 var(--ink) }
.pouch h2 { display: flex; justify-content: space-between; font-size: 1.1rem; text-transform: uppercase }

.piles { display: grid; grid-template-columns: repeat(2, 7rem); justify-content: center; gap: 0 1.25rem }
.pile { position: relative; display: block; width: 100%; padding: 0 0 0.8rem }
.pile svg { display: block; width: 100%; height: auto }
.pile:enabled:hover svg { translate: 0 -3px }
.pile:disabled { opacity: 1 }
.pile.is-empty svg { opacity: 0.25 }
.pile .count { position: absolute; bottom: 0; left: calc(50% - 1rem); width: 1.7rem; border-radius: 1rem; background: var(--ink); color: var(--yellow); font-size: 0.85rem; font-weight: 700; line-height: 1.2rem; text-align: center }
.pile.is-empty .count { background: var(--bad); color: #fff }

.proposal { display: grid; gap: 0.35rem; padding: 0.55rem 0.7rem; border-radius: 10px; background: var(--paper); font-size: 0.86rem; line-height: 1.3 }
.prompt { color: var(--faint) }
.sum { font: 700 1.15rem var(--font-heading) }
.hunches { max-height: 7rem; margin: 0; padding: 0; overflow: auto; list-style: none }
.hunches li { margin: 0 }
.top-up { --note-width: 2.3rem; display: flex; align-items: center; justify-content: space-between; gap: 0.5rem; font-weight: 700 }
.top-up .notes { flex-wrap: wrap }
button.join { height: 2.6rem; border: 2px solid var(--ink); background: var(--yellow); color: var(--ink); font-size: 1rem; font-weight: 700 }

.driving { display: contents }
.outlook { margin: 0; padding: 0; color: var(--faint); font-size: 0.82rem; line-height: 1.3; list-style: none }
.outlook:empty, .pouch:has(.sum) .outlook { display: none }
.outlook li { margin: 0.1rem 0 }
.controls { display: flex; gap: 0.4rem }
.controls button:not(.icon) { flex: auto; padding-inline: 0.5rem; white-space: nowrap }

@media (max-width: 76rem) {
  .pouch { position: static; gap: 0.35rem; padding: 0.3rem max(0.75rem, 50% - 17rem) 0.6rem; border-width: 2px 0 0; border-radius: 0; box-shadow: 0 -6px 14px #0002 }
  .pouch h2 { display: none }
  .proposal { padding-block: 0.3rem; font-size: 0.8rem }
  .hunches { max-height: 3.2rem }

  /* The panel grows upward here, so the buttons go last, where they stay still under a thumb. */
  .piles { order: 1; grid-template-columns: repeat(4, 4.6rem); gap: 0.4rem }
  .controls { order: 2 }
}

/* It's pinned to the foot of the window only if that leaves room for the passengers. The padding is
   its greatest height, so that whatever gets the focus is scrolled clear of it. */
@media (max-width: 76rem) and (min-height: 34rem) {
  .pouch { position: sticky; top: auto; bottom: 0 }
  html { scroll-padding-bottom: 15rem }
  html:has(.sum) { scroll-padding-bottom: 26rem }
}
