.tracks { display: grid; grid-template-columns: repeat(3, minmax(0, 1fr)); gap: .75rem }
.track { display: flex; flex-direction: column; justify-content: start; align-items: stretch; gap: .125rem; text-align: center; white-space: normal }
.track:hover { background: none }
.track .forest { display: block; height: clamp(8.5rem, 20vw, 12rem); margin-bottom: .5rem; padding: .375rem; opacity: .7; transition: opacity .15s }
.track:hover .forest { opacity: 1 }
.track[aria-pressed=true] { background: none }
.track[aria-pressed=true] .forest { opacity: 1; box-shadow: 0 0 0 2px var(--card), 0 0 0 5px var(--primary) }

.last-row { display: flex; flex-wrap: wrap; align-items: end; gap: .75rem }
.last-row > :first-child { flex: 99 1 13rem }
.last-row > button { flex: 1 0 auto }
.last-row.code { align-items: start }
.code input { width: 100% }
