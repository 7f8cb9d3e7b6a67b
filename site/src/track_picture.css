.rail { fill: none; stroke-linecap: round; stroke-linejoin: round }
.shadow { stroke: #0b2416; stroke-opacity: .25; stroke-width: 32; translate: 0 6px }
.edge { stroke: var(--bark); stroke-width: 30 }
.wood { stroke: #b9834a; stroke-width: 24 }
.groove { stroke: #7d5129; stroke-width: 11 }
.lit { stroke: #fff6c2; stroke-width: 6; stroke-dasharray: 0 10 }

.stump { fill: #7d5129; stroke: var(--bark); stroke-width: 3 }
.arrow { fill: #fff6c2; transition: rotate .35s cubic-bezier(.3, 1.6, .6, 1) }
.left .arrow { rotate: 60deg }
.right .arrow { rotate: -60deg }

.pond { fill: #5aa7c2; stroke: #a9dbe3; stroke-width: 3 }
.ripple { fill: none; stroke-width: 1.5; opacity: .7 }

.thumbnail { display: block; width: 100%; height: 100% }
.plank { fill: var(--plank); stroke: var(--bark); stroke-width: 2 }
