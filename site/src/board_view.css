.board { display: block; width: 100%; height: 100%; overflow: visible; user-select: none; -webkit-tap-highlight-color: transparent }
text { text-anchor: middle; dominant-baseline: central }

.step { cursor: pointer; outline: none }
.step[aria-disabled=true] { opacity: 1; pointer-events: none }
.reach { fill: transparent }
.plank { fill: var(--plank); stroke: var(--bark); stroke-width: 2; transition: fill .15s }
.grain { fill: none; stroke: #c49c62; stroke-width: 1.5; stroke-linecap: round }
.number { fill: #6b4720; font-size: 15px }
.bare:hover .plank { fill: #fbe9c6 }
.step:focus-visible .reach { stroke: white; stroke-width: 3; rx: 12px }
.bare[aria-pressed=true] .plank { fill: #fffdf2; stroke: white; stroke-width: 9; filter: drop-shadow(0 0 7px #fff6c2) }
.frame { fill: none; stroke: white; stroke-width: 5; opacity: 0 }
@media (hover: hover) { .step:hover .frame { opacity: .4 } }
.step[aria-pressed=true] .frame { opacity: 1; filter: drop-shadow(0 0 7px #fff6c2) }
.trial { scale: .88 }
.trial .top { stroke-dasharray: 6 5 }
.trial .underside { display: none }

.underside { fill: var(--bark) }
.top { fill: var(--note); stroke: var(--bark); stroke-width: 2 }
.bar circle { fill: #fffaf0; stroke: #0005 }
.bar text { fill: var(--note-ink); font-size: 22px; font-weight: 700 }
.bar .chime { fill: white; font-size: 30px; opacity: 0 }

.halo { fill: #fffaf0; stroke: var(--bark); stroke-width: 2 }
.bird { fill: var(--note-ink) }
.crest { fill: #d62f22 }
.eye { fill: white }

.ball { --hop: 280ms; pointer-events: none }
.marble { fill: #e9eef2; stroke: #2b3640; stroke-width: 2; filter: drop-shadow(0 3px 2px #0007) }
.gleam { fill: white; stroke: none }
.sunk .marble { scale: 0 }
.splash { fill: none; stroke: white; stroke-width: 4; opacity: 0 }

@media (prefers-reduced-motion: no-preference) {
  .laid { animation: drop .35s cubic-bezier(.3, 1.4, .6, 1) }
  .bird { animation: peck .12s 4 }
  .struck { animation: strike .5s ease-out }
  .chime { animation: rise 1s ease-out }
  .rolling { transition: translate var(--hop) cubic-bezier(.5, 0, .5, 1) }
  .rolling .fall { transition: translate var(--hop) linear }
  .marble { transition: scale .25s }
  .sunk .splash { animation: splash .5s ease-out }
}

@keyframes drop { from { scale: 1.5; opacity: 0 } }
@keyframes peck { 50% { rotate: -35deg } }
@keyframes strike { from { scale: 1.18; filter: brightness(1.35) } }
@keyframes rise { from { opacity: 1 } to { translate: 14px -36px } }
@keyframes splash { from { scale: .2; opacity: 1 } to { scale: 1.2 } }
