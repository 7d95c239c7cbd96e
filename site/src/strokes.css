.reach { fill: transparent }
.wash, .stem { pointer-events: none }

stop { stop-color: var(--ink) }
.wash, .flare, .mark text { fill: var(--ink) }
.wash { fill-opacity: 0.07; stroke: var(--ink); stroke-opacity: 0.13; filter: url(#seep) }
.stem { fill: none; stroke: var(--ink); stroke-width: 0.9; opacity: 0.75 }
.bleed { stroke: var(--ink); stroke-width: 7; stroke-linejoin: round; opacity: 0.15; filter: url(#seep) }
.flare { stroke: var(--ink); stroke-width: 5; filter: blur(4px) }
.wet { filter: url(#grain) }
.stroke:has(~ .flares) { opacity: 0.72 }
.mark text { font-style: italic }

.mark { cursor: pointer; outline: none }
.mark:hover .bleed, .mark[aria-expanded="true"] .bleed { opacity: 0.32 }
.mark:focus-visible .reach { stroke: var(--ink); stroke-width: 1.5 }

/* The ink follows the nib, and then seeps outward into the paper. */
.waiting { visibility: hidden; opacity: 0 }
.unfinished .wet { clip-path: inset(-4px var(--undrawn) -4px -4px) }
.unfinished .bleed { opacity: 0 }
.wash, .bleed { transition: opacity 0.9s }
.mark, .stem { transition: opacity 0.2s }
.waiting, .unfinished .bleed { transition: none }

:global(.has-fan) :is(.wash, .stem) { opacity: 0.3 }
:global(.has-fan) .mark[aria-expanded="false"]:not(:hover, :focus-visible) { opacity: 0.2 }
