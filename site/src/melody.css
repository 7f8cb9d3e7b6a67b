.melody { display: inline-flex; flex-wrap: wrap; align-items: center; gap: 2px; min-height: 1.9em; font-size: var(--tone-size, .85rem) }
.tone { position: relative; display: grid; place-items: center; width: 1.6em; height: 1.9em; border-radius: .35em; background: var(--note); color: var(--note-ink); font-weight: 700; line-height: 1; box-shadow: inset 0 -.14em #0002 }
.in-tune::after { content: ""; position: absolute; inset: auto -1px -5px; height: 3px; background: var(--foreground) }
