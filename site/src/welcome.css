.welcome { display: grid; grid-template-columns: minmax(0, 1fr); gap: 1.5rem 3rem; align-items: center; align-content: start; width: 100%; max-width: 66rem; margin-inline: auto; padding: 1.5rem 1rem }
.welcome :global(.sign-in) { max-width: none }
h1 { font-size: clamp(1.6rem, 3vw, 2.1rem); line-height: 1.15 }
hgroup p { margin-top: .5rem; font-size: 1.05rem }
.forest { position: relative; height: clamp(30rem, 100dvh - 7rem, 46rem); padding: .75rem }
.forest button { position: absolute; top: 1rem; left: 1rem; background: var(--card) }

@media (min-width: 50rem) {
  .welcome { grid-template-columns: minmax(0, 4fr) minmax(0, 5fr) }
}
