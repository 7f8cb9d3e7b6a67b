@import "stet/look";

@palette { color: #2f6f4a; gray: warm }

:root {
  --radius: .75rem;
  --font-size: 15px;
  --font-heading: "Iowan Old Style", "Palatino Linotype", Palatino, Georgia, "DejaVu Serif", serif;
  --background: light-dark(#f8f4e8, #121a15);
  --card: light-dark(#fffdf7, #1b251f);
  --bark: #4d3016;
  --plank: #e6c694;
  --note-ink: #2a1a0a;
}

.note-c { --note: #f2705f; --pitch: 0 }
.note-d { --note: #f7a140; --pitch: 1 }
.note-e { --note: #f7dc3e; --pitch: 2 }
.note-g { --note: #62b8ec; --pitch: 3 }
.note-a { --note: #bb97f0; --pitch: 4 }

h2 { font-family: var(--font-heading) }
.brand { font-family: var(--font-heading); font-size: 1.1rem; white-space: nowrap }
button.large, .button.large { min-height: 2.75rem; padding-inline: 1.25rem; font-weight: 600 }
.tools { --gap: .125rem; flex-wrap: nowrap }
.my-name { max-width: 10rem; overflow: hidden; text-overflow: ellipsis }

@media (width < 30rem) {
  .brand { font-size: 1rem }
  .tools > button { padding-inline: .375rem }
}

/* This is the backdrop for a track. Its first layer makes it dusk in dark mode. */
.forest {
  --dusk: light-dark(transparent, #4f68a0);
  border-radius: var(--radius);
  background: linear-gradient(var(--dusk), var(--dusk)), url(/forest.svg) center / cover #3e7a55;
  background-blend-mode: multiply, normal;
}

.sign-in { width: 100%; max-width: 24rem; margin-inline: auto }
.sign-in button { width: 100% }
.signed-out { visibility: hidden }
.sign-in-again { width: 26rem; border: 0; background: none; box-shadow: none }
.sign-in-again[open] { display: grid; gap: 1rem }
.sign-in-again > .row { order: -1 }
.sign-in-again::backdrop { background: var(--background) }
fieldset[name=code] { display: contents }
