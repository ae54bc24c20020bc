.welcome { --street-height: clamp(200px, 42vh, 440px); min-height: 100dvh; background: var(--ink); color: var(--paper) }
.welcome .passenger, .welcome .call { animation: none }

.pitch {
  display: grid;
  grid-template-columns: auto minmax(0, 30rem);
  gap: 1.25rem 4rem;
  justify-content: center;
  align-items: center;
  padding: 2.25rem 1.25rem;
}

.pitch h1 { font-size: clamp(3rem, 7vw, 5.5rem); line-height: 0.95; text-transform: uppercase }
.pitch em { color: var(--yellow); font-style: normal }
.pitch p { margin-bottom: 0.8rem; font-size: 1.05rem }
.pitch .lost-game { color: var(--yellow); font-weight: 700 }
.pitch button.primary { height: auto; padding: 0.75rem 2.25rem; background: var(--yellow); color: var(--ink); font-size: 1.15rem }

.lineup { display: flex; flex-wrap: wrap; justify-content: center; gap: 0.75rem 0.25rem; margin: 0; padding: 0 1rem 2rem; list-style: none }
.lineup li { --portrait: 3.9rem; display: grid; justify-items: center; align-content: start; gap: 0.3rem; width: 4.5rem; margin: 0; font-size: 0.75rem; line-height: 1.2; text-align: center }

@media (max-width: 50rem) {
  .pitch { grid-template-columns: minmax(0, 30rem) }
}
