/* A phone has one column, with the controls kept in reach under the track. */
.game { display: flex; flex-direction: column; gap: .5rem; width: 100%; max-width: 84rem; margin-inline: auto; padding: .5rem }
.hand, .record { display: contents }
.card { display: grid; grid-template-columns: minmax(0, 1fr); gap: .625rem; padding: .5rem .875rem; border-radius: var(--radius) }
.card :global(:is(h1, h2, p)) { margin: 0 }
/* The track fills what's left of the screen between the cards and the controls, which turn_controls.css sizes. */
.forest {
  --bar-and-cards: 13rem;  /* the top bar, the turn's card and the tune's, with the gaps down to the controls */
  order: 1;
  height: clamp(25rem, 100svh - var(--bar-and-cards) - var(--controls-height), 44rem);
  padding: .25rem;
}
.controls { order: 2; position: sticky; bottom: 0; z-index: 1; padding: .625rem }
.melodies { order: 3 }
.below { order: 4 }
/* A browser that held these still as the melodies grew would move the controls instead. */
.melodies, .below { overflow-anchor: none }

.headline { transition: background-color .3s }
.my-turn { border-color: var(--primary); background: var(--primary); color: var(--primary-foreground) }

@media (min-width: 46rem) {
  .game { display: grid; grid-template: auto 1fr / 19rem minmax(0, 1fr); align-items: start; gap: .75rem 1rem; padding: 1rem }
  .hand, .record { display: grid; grid-template-columns: minmax(0, 1fr); gap: .75rem }
  .card { order: 0; position: static; overflow-anchor: auto; padding: .875rem 1rem }
  .forest { grid-area: 1 / 2 / 3; position: sticky; top: calc(var(--look-bars) + 1rem); height: clamp(28rem, 100dvh - var(--look-bars) - 2rem, 58rem); padding: .75rem }
}

@media (min-width: 68rem) {
  .game { grid-template-columns: 19rem minmax(0, 1fr) 19rem }
  .record { grid-area: 1 / 3 }
}
