.board { display: block; width: 100%; height: 100%; overflow: visible; user-select: none; -webkit-tap-highlight-color: transparent }
text { text-anchor: middle; dominant-baseline: central }

.bare { cursor: pointer; outline: none }
.bare[aria-disabled=true] { pointer-events: none }
.reach { fill: transparent }
.plank { fill: var(--plank); stroke: var(--bark); stroke-width: 2; transition: fill .15s }
.grain { fill: none; stroke: #c49c62; stroke-width: 1.5; stroke-linecap: round }
.number { fill: #6b4720; font-size: 15px }
.bare:hover .plank { fill: #fbe9c6 }
.bare:focus-visible .reach { stroke: white; stroke-width: 3; rx: 12px }
.bare[aria-pressed=true] .plank { fill: #fffdf2; stroke: white; stroke-width: 9; filter: drop-shadow(0 0 7px #fff6c2) }
.trial { scale: .88 }
.trial .top { stroke-dasharray: 6 5 }
.trial .underside { display: none }

.underside { fill: var(--bark) }
.top { fill: var(--note); stroke: var(--bark); stroke-width: 2 }
.bar circle { fill: #fffaf0; stroke: #0005 }
.bar text { fill: var(--note-ink); font-size: 22px; font-weight: 700 }
