.paste { width: min(44rem, 94vw); max-width: none }
.paste p { margin: 0 }
textarea { width: 100%; field-sizing: fixed; height: min(18rem, 38vh); max-height: none }

.leftovers {
  padding-inline-start: 0.9rem;
  border-inline-start: 2px solid var(--ink);
  color: var(--ink);
  overflow-wrap: anywhere;
}

.open-files { margin-inline-end: auto }
