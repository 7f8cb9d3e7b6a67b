h2 { font-size: 1rem }
.players { --tone-size: .7rem; display: grid; grid-template-columns: minmax(0, 1fr); margin: 0 -.5rem; padding: 0; list-style: none }
li { display: flex; align-items: center; gap: .625rem; padding: .375rem .5rem; border-radius: .5rem }
li[aria-current] { background: color-mix(in srgb, var(--primary) 13%, transparent) }
li > div { display: grid; min-width: 0 }
strong { overflow: hidden; text-overflow: ellipsis; white-space: nowrap }
small, .pecked { display: flex; align-items: center; gap: .375rem; min-height: 1.35rem }
.pecked { flex: none }
