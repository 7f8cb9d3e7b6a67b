/* The dialog would inherit the header's single line. */
.stack { white-space: normal }

h2 { outline: none }
ol { display: grid; gap: .75rem; margin: 0; padding-inline-start: 1.25rem }
li::marker { color: var(--primary-text); font-weight: 700 }
.examples { display: grid; grid-template-columns: auto 1fr; align-items: center; gap: .625rem .75rem; margin-top: .5rem; color: var(--muted-foreground) }
