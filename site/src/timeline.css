.timeline { display: block; width: 100% }

.tick line { stroke: var(--rule); stroke-dasharray: 2 5 }
.tick.year line { stroke-dasharray: none }
.tick text { fill: var(--faded); font-size: 15px; letter-spacing: 0.04em }

stop { stop-color: var(--ink) }
.wash, .flare, .mark text { fill: var(--ink) }
.wash { fill-opacity: 0.07; stroke: var(--ink); stroke-opacity: 0.13; filter: url(#seep) }
.stem { fill: none; stroke: var(--ink); stroke-width: 0.9; opacity: 0.75 }
.bleed { stroke: var(--ink); stroke-width: 7; stroke-linejoin: round; opacity: 0.15; filter: url(#seep) }
.wet { filter: url(#grain) }
.stroke:has(+ .flare) { opacity: 0.72 }
.mark text { font-style: italic }
