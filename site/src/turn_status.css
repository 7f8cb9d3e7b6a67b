.turn { display: grid; grid-template-columns: minmax(0, 1fr) auto; align-items: baseline; gap: 0 .5rem }
h1 { overflow: hidden; color: inherit; font-size: 1.3rem; text-overflow: ellipsis; white-space: nowrap }
.last-move, .so-far { --tone-size: .7rem; height: 1.4rem; grid-area: 2 / 1 / 3 / 3; overflow: hidden; font-size: .9rem; text-overflow: ellipsis; white-space: nowrap }
/* A long name mustn't hide what a note has changed to. */
.peck { height: auto; min-height: 1.4rem; overflow-wrap: anywhere; white-space: normal }
/* With a taller line, the page would shift each time that the clock came or went. */
.clock { grid-area: 1 / 2; font-size: .8rem; line-height: 1; font-variant-numeric: tabular-nums }
