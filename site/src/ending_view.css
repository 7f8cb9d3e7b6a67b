.outcome { display: grid; justify-items: center; gap: .375rem; padding-block: .75rem; text-align: center; overflow-wrap: anywhere }
.emblem { box-sizing: content-box; width: 2.25rem; height: 2.25rem; padding: .875rem; border-radius: 50%; background: #f7dc3e; color: var(--bark) }
button { height: auto; white-space: normal; overflow-wrap: anywhere }

h2 { font-size: 1rem }
.revealed { --tone-size: 1rem; display: grid; margin: 0 -.5rem; padding: 0; list-style: none }
li { display: grid; grid-template-columns: auto minmax(0, 1fr) auto; align-items: center; gap: .625rem; padding: .375rem .5rem; border-radius: .5rem }
.winner { background: #f7dc3e38 }
strong { display: block; overflow: hidden; text-overflow: ellipsis; white-space: nowrap }

@media (prefers-reduced-motion: no-preference) {
  .emblem { animation: arrive .7s cubic-bezier(.3, 1.7, .6, 1) }
}

@keyframes arrive { from { scale: 0; rotate: -40deg } }
