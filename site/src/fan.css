.threads, .fan { grid-area: 1 / 1; align-self: start; z-index: 1; pointer-events: none }
.threads { width: 100%; overflow: visible; animation: appear 0.5s }
.threads path { fill: none; stroke: var(--ink); stroke-dasharray: 1 3; stroke-linecap: round }
.pin { fill: var(--slip); stroke: var(--ink); stroke-width: 1.3 }

.fan { margin-bottom: 1.5rem; outline: none; scroll-margin-block: 7rem 1rem }
.slips { display: flex; align-items: start }

.slip, .caption {
  pointer-events: auto;
  background: var(--slip);
  border: 1px solid var(--rule);
  box-shadow: 0 1px 2px #2a1a0a22, 0 12px 26px -10px #2a1a0a55;
}

.slip {
  flex: 1;
  min-width: 0;
  display: grid;
  gap: 0.6rem;
  margin: 0;
  padding: 1.1rem 1.6rem;
  transform-origin: 50% 100%;
  animation: spread 0.55s cubic-bezier(0.2, 0.9, 0.3, 1);
}

.slip:first-child { --folded: 100%; rotate: -4deg; translate: 4px 12px }
.slip:last-child { --folded: -100%; rotate: 4deg; translate: -4px 12px }

h3 { color: var(--ink); font-size: 0.75rem; letter-spacing: 0.16em; text-transform: uppercase }
figcaption { color: var(--faded); font-style: italic; text-align: end }
figcaption button { color: inherit; font: inherit; text-decoration: underline dotted }
.slip :global(blockquote) { max-height: 14rem; overflow-y: auto }

.caption {
  position: relative;
  max-width: 41rem;
  margin: 1.4rem auto 0;
  padding: 0.8rem 1.3rem 0.5rem;
  animation: appear 0.6s;
}

.caption h2 { margin: 0; color: var(--ink); font-size: 1.7rem; font-style: italic; font-weight: 400 }
.caption h2, .figures { overflow-wrap: anywhere }
.caption h2 { padding-inline-end: 1.5rem }
.caption .row { --gap: 0; margin: 0.2rem -0.8rem 0 }
.caption button.icon { position: absolute; top: 0.6rem; right: 0.6rem }
.figures p { margin: 0; color: var(--faded); font-size: 1rem }

@keyframes appear { from { opacity: 0 } }
@keyframes spread { from { opacity: 0; rotate: 0deg; scale: 0.6; translate: var(--folded, 0) -70px } }

@media (max-width: 640px) {
  .threads path { display: none }
  .slips { flex-direction: column; align-items: stretch; margin-top: -30px }
  .slip:first-child { --folded: 0; rotate: -1.5deg; translate: 0 }
  .slip:last-child { --folded: 0; rotate: 1.5deg; translate: 0 }
}

@media (prefers-reduced-motion: reduce) {
  .threads, .slip, .caption { animation: none }
}
