.toolbar { display: flex; flex-wrap: wrap; gap: 0.25rem 1rem; align-items: center; margin-bottom: 0.5rem }
.toolbar p { flex: 1 1 20rem; margin: 0; color: var(--faded); font-style: italic }

.sheet { display: grid; grid-template-columns: 100%; overflow-x: clip }
.timeline { grid-area: 1 / 1; align-self: start; width: 100%; user-select: none }
.paper { fill: transparent }

.rule { stroke: var(--rule); stroke-dasharray: 2 5; pointer-events: none }
.rule.year { stroke-dasharray: none }

/* The dates stay in view above a sheet that's taller than the window. */
.dates {
  grid-area: 1 / 1;
  align-self: start;
  position: sticky;
  top: 0;
  width: 100%;
  background: var(--background);
  border-bottom: 1px solid var(--rule);
}

.tick { fill: var(--faded); font-size: 15px; letter-spacing: 0.04em }
.key { margin: 0; padding-top: 0.5rem; border-top: 1px solid var(--rule); color: var(--faded); font-size: 0.92rem }

.blank { grid-area: 1 / 1; place-self: center; max-width: 32rem; padding: 3.5rem 1.5rem 1.5rem; text-align: center }
.blank h2 { font-size: 1.4rem; font-style: italic; font-weight: 400 }
.blank p { color: var(--faded) }
.sheet:focus { outline: none }
