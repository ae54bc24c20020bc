.pouch { position: sticky; top: 0.5rem; display: grid; gap: 0.6rem; margin-top: 0.2rem; padding: 0.7rem 0.9rem 0.9rem; border: 2px solid var(--ink); border-radius: 14px; background: var(--sheet); box-shadow: 4px 4px 0 var(--ink) }
.pouch h2 { display: flex; justify-content: space-between; font-size: 1.1rem; text-transform: uppercase }

.piles { display: grid; grid-template-columns: repeat(4, 1fr); gap: 0.25rem }
.pile { position: relative; display: block; width: 100%; padding: 0 0 0.8rem }
.pile svg { display: block; width: 100%; height: auto }
.pile.is-empty svg { opacity: 0.25 }
.pile .count { position: absolute; bottom: 0; left: calc(50% - 1rem); width: 1.7rem; border-radius: 1rem; background: var(--ink); color: var(--yellow); font-size: 0.85rem; font-weight: 700; line-height: 1.2rem; text-align: center }
.pile.is-empty .count { background: var(--bad); color: #fff }

.driving { display: grid; gap: 0.5rem }
.outlook { margin: 0; padding: 0; color: var(--faint); font-size: 0.82rem; line-height: 1.3; list-style: none }
.outlook:empty { display: none }
.outlook li { margin: 0.1rem 0 }
.controls { display: flex; gap: 0.4rem }
.controls button { flex: auto; padding-inline: 0.5rem; white-space: nowrap }

@media (max-width: 60rem) {
  .pouch { top: auto; bottom: 0; gap: 0.35rem; padding: 0.3rem 0.75rem 0.6rem; border-width: 2px 0 0; border-radius: 0; box-shadow: 0 -6px 14px #0002 }
  .pouch h2 { display: none }
  .piles { max-width: 20rem; width: 100%; margin-inline: auto }
}
