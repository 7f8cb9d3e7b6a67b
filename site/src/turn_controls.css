/* The forecast and the draw warning each have a row kept for them, so that nothing shifts as they come and go. */
:global(:root) {
  --kept-row: 1.25rem;
  /* On a phone, the track leaves this much room. The rest is the keys, the buttons, and the card's gaps and padding. */
  --controls-height: calc(2 * var(--kept-row) + 7.625rem);
}

.keys { display: grid; grid-template-columns: repeat(5, minmax(0, 1fr)); align-items: center; gap: .5rem }
.key { height: 2.75rem; padding: 0; border: 0; border-radius: .6rem; background: var(--note); color: var(--note-ink); font-size: 1.25rem; font-weight: 700; box-shadow: inset 0 -4px #0002 }
.key:hover { filter: brightness(1.08) }
.key[aria-pressed=true] { box-shadow: 0 0 0 2px var(--card), 0 0 0 5px var(--foreground) }

.moves { display: grid; grid-template: auto var(--kept-row) / 1fr 1fr; gap: .25rem .5rem; margin-bottom: -.375rem }
.moves button { padding-inline: .5rem }
.moves .primary { padding-block: 0; line-height: 1.2; white-space: normal }
.change { white-space: nowrap }
.forecast { grid-column: 1 / -1; font-size: .9rem; line-height: var(--kept-row); text-align: end }
.forecast.success { font-weight: 600 }

/* The warning's text shrinks to fit its row. */
.warning-row { container-type: inline-size; height: var(--kept-row); margin-bottom: -.375rem }
.alert { display: block; padding: 0; font-size: min(.85rem, 5cqi); line-height: var(--kept-row); text-align: center; white-space: nowrap }

@media (min-width: 46rem) {
  .key { height: calc(6.5rem - var(--pitch) * .55rem) }
  /* The controls scroll with the page here, so the forecast goes between the buttons, and shows whenever both do. */
  .moves { grid-template: auto 1.5rem auto / 1fr; margin-bottom: 0 }
  .moves .release { grid-row: 3 }
  .forecast { grid-row: 2; align-self: end; text-align: center }
}
