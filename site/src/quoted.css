/* A quotation keeps its entry's own spaces and line breaks. */
blockquote {
  margin: 0;
  padding: 0;
  border: 0;
  color: inherit;
  font-size: 1.15rem;
  line-height: 1.45;
  white-space: pre-wrap;
  overflow-wrap: anywhere;
}

mark {
  padding: 0;
  color: var(--ink);
  background: linear-gradient(transparent 60%, color-mix(in srgb, var(--ink) 20%, transparent) 0);
}
