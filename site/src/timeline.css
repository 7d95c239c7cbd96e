.toolbar { display: flex; flex-wrap: wrap; gap: 0.25rem 1rem; align-items: center; margin-bottom: 0.5rem }
.toolbar p { flex: 1 1 20rem; margin: 0; color: var(--faded); font-style: italic }

.sheet { display: grid; grid-template-columns: 100%; overflow-x: clip }
.timeline { grid-area: 1 / 1; align-self: start; width: 100%; user-select: none }
.paper, .reach { fill: transparent }
.tick, .wash, .stem { pointer-events: none }

.tick line { stroke: var(--rule); stroke-dasharray: 2 5 }
.tick.year line { stroke-dasharray: none }
.tick text { fill: var(--faded); font-size: 15px; letter-spacing: 0.04em }

stop { stop-color: var(--ink) }
.wash, .flare, .mark text { fill: var(--ink) }
.wash { fill-opacity: 0.07; stroke: var(--ink); stroke-opacity: 0.13; filter: url(#seep) }
.stem { fill: none; stroke: var(--ink); stroke-width: 0.9; opacity: 0.75 }
.bleed { stroke: var(--ink); stroke-width: 7; stroke-linejoin: round; opacity: 0.15; filter: url(#seep) }
.flare { stroke: var(--ink); stroke-width: 9; filter: blur(4px) }
.wet { filter: url(#grain) }
.stroke:has(+ .flare) { opacity: 0.72 }
.mark text { font-style: italic }

.mark { cursor: pointer; outline: none }
.mark:hover .bleed, .mark[aria-expanded="true"] .bleed { opacity: 0.32 }
.mark:focus-visible .reach { stroke: var(--ink); stroke-width: 1.5 }

/* The ink follows the nib, and then seeps outward into the paper. */
.waiting { visibility: hidden; opacity: 0 }
.unfinished .wet { clip-path: inset(-4px var(--undrawn) -4px -4px) }
.unfinished .bleed { opacity: 0 }
.wash, .bleed { transition: opacity 0.9s }
.mark, .stem { transition: opacity 0.2s }
.waiting, .unfinished .bleed { transition: none }

.has-fan :is(.wash, .stem) { opacity: 0.3 }
.has-fan .mark[aria-expanded="false"]:not(:hover, :focus-visible) { opacity: 0.2 }

.blank { grid-area: 1 / 1; place-self: center; max-width: 32rem; padding: 2.5rem 1.5rem; text-align: center }
.blank h2 { font-size: 1.4rem; font-style: italic; font-weight: 400 }
.blank p { color: var(--faded) }
