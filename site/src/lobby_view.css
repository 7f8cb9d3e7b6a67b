.lobby { display: grid; grid-template-columns: minmax(0, 1fr); gap: 1.25rem 2.5rem; align-content: start; width: 100%; max-width: 66rem; margin-inline: auto; padding: 1rem }
.forest { height: 10rem; padding: .5rem }

@media (min-width: 50rem) {
  .lobby { grid-template-columns: minmax(0, 5fr) minmax(0, 6fr); padding-top: 2rem }
  .forest { height: clamp(26rem, 100dvh - 8rem, 44rem); padding: 1rem }
}

h1 { overflow-wrap: anywhere }
.code { font: 700 clamp(1.2rem, 5vw, 1.6rem) ui-monospace, monospace; letter-spacing: .08em; user-select: all }

.seats, .kept-out { display: grid; grid-template-columns: minmax(0, 1fr); gap: .375rem; margin: 0; padding: 0; list-style: none }
.seats li, .kept-out li { display: flex; align-items: center; gap: .75rem; min-height: 2.25rem }
.seats strong, .kept-out strong { overflow: hidden; text-overflow: ellipsis; white-space: nowrap }
.kept-out button { flex: none }

.animals { display: grid; grid-template-columns: repeat(3, minmax(0, 1fr)); gap: .5rem }
.animals button { display: grid; grid-template-columns: 1fr; align-content: start; gap: .125rem; height: auto; padding: .625rem .25rem; white-space: normal }
.animals small { font-size: .78rem; font-weight: 400 }
.portrait { font-size: 1.5rem }
