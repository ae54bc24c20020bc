.ending > header { display: grid; justify-items: center; gap: 0.5rem; padding: 1.5rem 1rem; border-bottom: 14px double var(--ink); background: var(--yellow); text-align: center }
.ending > header p { max-width: 38rem }
.ending h2 { font-size: clamp(2.2rem, 6vw, 4rem); line-height: 1; text-transform: uppercase }

.totals { display: flex; flex-wrap: wrap; justify-content: center; gap: 0.5rem 2.5rem; margin: 0.4rem 0 }
.totals div { display: flex; flex-direction: column-reverse }
.totals dt { color: var(--ink); font-size: 0.85rem }
.totals dd { margin: 0; font: 800 2rem/1.1 var(--font-heading) }

.choices { display: flex; flex-wrap: wrap; justify-content: center; gap: 0.6rem }
.choices button { border: 2px solid var(--ink); background: none; color: var(--ink); font-weight: 700 }
.choices .again { background: var(--ink); color: var(--yellow) }

.fates { display: grid; grid-template-columns: repeat(auto-fill, minmax(18rem, 1fr)); gap: 0.6rem; max-width: 84rem; margin: 0 auto; padding: 1rem 1.25rem 2rem; list-style: none }
.fates li { --portrait: 4rem; display: flex; align-items: center; gap: 0.75rem; margin: 0; padding: 0.55rem 0.75rem; border: 2px dashed var(--line); border-radius: 12px }
.fates li.is-granted { border: 2px solid var(--ink); background: var(--sheet) }
.fates p { font: italic 0.92rem/1.25 Georgia, serif }
