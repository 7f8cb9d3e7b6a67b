.home { display: grid; gap: 1.5rem 2.5rem; align-items: start; width: 100%; max-width: 70rem; margin-inline: auto; padding: 1.5rem 1rem }
.home > * { min-width: 0 }

@media (min-width: 56rem) {
  .home { grid-template: auto 1fr / 1fr 1fr; padding-top: 2.5rem }
  .new { grid-area: 1 / 2 / 3 }
}

.games { display: grid; grid-template-columns: minmax(0, 1fr); gap: .5rem; margin: 0; padding: 0; list-style: none }
.games a { display: flex; align-items: center; gap: .875rem; padding: .5rem 1rem .5rem .5rem; border: 1px solid var(--border); border-radius: var(--radius); background: var(--card); color: inherit; text-decoration: none }
.games a:hover { border-color: var(--primary) }
.games .forest { flex: none; width: 3.25rem; height: 3.25rem; padding: .125rem; border-radius: .5rem }
.about { display: grid; flex: 1; min-width: 0 }
.about strong, .badge { display: block; overflow: hidden; text-overflow: ellipsis; white-space: nowrap }
.badge { max-width: 40% }
