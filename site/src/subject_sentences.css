.following { width: min(44rem, 94vw); max-width: none }
h2 { overflow-wrap: anywhere }
p { margin: 0 }
ol { max-height: 58vh; margin-block: 0.75rem; padding: 0 0.25rem; overflow-y: auto; list-style: none }
.sentence { margin: 0; padding-block: 0.5rem; border-top: 1px solid var(--rule) }
.sentence button { color: var(--faded); font-style: italic; text-decoration: underline dotted }
