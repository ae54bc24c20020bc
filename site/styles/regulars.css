.regulars { --ring: min(100dvh - 9rem, 44rem, 52vw); display: grid; grid-template-columns: max(var(--ring), 26rem) minmax(0, 34rem); justify-content: center; align-items: start; gap: 2.5rem; padding: 1rem 1.25rem }

.web { position: sticky; top: 1rem; margin: 0 }
.ring { container-type: inline-size; position: relative; aspect-ratio: 1 }
.ring > svg { display: block; width: 100%; height: 100% }

.thread { fill: none; stroke: var(--tone); stroke-width: 0.5; stroke-dasharray: 1 1.1; transition: opacity 0.2s }
.thread.tone-neutral { stroke-width: 0.25 }
.thread.is-lasting { stroke-width: 0.8; stroke-dasharray: none }
.thread.is-dimmed { opacity: 0.1 }

button.knot { --portrait: 10.5cqw; position: absolute; width: var(--portrait); height: var(--portrait); min-height: 0; padding: 0; border-radius: 50%; translate: -50% -50% }
.knot .portrait { outline: 2px solid var(--ink) }
.knot:hover .portrait, .knot[aria-pressed="true"] .portrait { outline: 5px solid var(--yellow) }
.knot span { position: absolute; top: 92%; left: 50%; width: max-content; padding: 0 0.25rem; border-radius: 4px; background: var(--ink); color: var(--paper); font: 700 max(2.1cqw, 0.6rem)/1.3 var(--font-heading); translate: -50% }
.knot.is-granted::after { content: "✓"; position: absolute; top: -6%; right: -6%; width: 36%; border-radius: 50%; background: var(--good); color: #fff; font-size: 2.4cqw; line-height: 3.8cqw; text-align: center }

.web figcaption { display: flex; flex-wrap: wrap; justify-content: center; gap: 0.1rem 1rem; margin-top: 0.5rem; font-size: 0.8rem }
.web figcaption small { flex-basis: 100%; color: var(--faint); text-align: center }
.key { color: var(--tone); font-weight: 700 }
.key::before { content: ""; display: inline-block; width: 1rem; margin-right: 0.3rem; border-top: 3px solid; vertical-align: middle }

.notebook { display: grid; gap: 0.6rem }
.notebook h2 { font-size: 1.6rem; line-height: 1.1; text-transform: uppercase }
.profile header { --portrait: 5rem; display: flex; align-items: center; gap: 1rem }
.profile .wish { font-size: 1rem }

@media (max-width: 60rem) {
  .regulars { grid-template-columns: minmax(0, 34rem); gap: 1rem; padding-inline: 0.75rem }
  .web { position: static }
}
