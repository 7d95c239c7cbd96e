@import "stet/look";

@palette { color: #7b3b2a; gray: warm; buttons: ink }

:root {
  --font-sans: "Iowan Old Style", "Palatino Linotype", Palatino, Georgia, "Liberation Serif", serif;
  --font-heading: var(--font-sans);
  --font-size: 1.0625rem;
  --radius: 4px;
  --background: light-dark(#f6efdf, #1b1916);
  --secondary: light-dark(#f1e8d4, #3a352d);
  --muted: light-dark(#f2ead8, #2c2823);
  --input: light-dark(#7d6f5a, #9a8e79);
  --accent: light-dark(#f1e8d4, #3a352d);
  --slip: light-dark(#fffcf3, #2c2823);
  --faded: light-dark(#6c5e4a, #b3a68f);
  --rule: light-dark(#6c5e4a30, #b3a68f2a);
  --ink: light-dark(#7b3b2a, #e3a68f);
}

.ink-0 { --ink: light-dark(#233a6e, #9db6f0) }
.ink-1 { --ink: light-dark(#8c2334, #f0939f) }
.ink-2 { --ink: light-dark(#1f5a4c, #86cdb4) }
.ink-3 { --ink: light-dark(#1d566e, #83c6e0) }
.ink-4 { --ink: light-dark(#5b2f6e, #cfa5e3) }
.ink-5 { --ink: light-dark(#8a5410, #e8b866) }

/* sheet.stet works out the same width for the drawing. */
main {
  width: min(94vw, 1320px);
  margin-inline: auto;
  padding-block: 1.75rem 3rem;
}

.masthead {
  display: flex;
  flex-wrap: wrap;
  gap: 1rem 2rem;
  align-items: center;
  justify-content: space-between;
  margin-bottom: 1rem;
}

h1 {
  font-size: clamp(1.7rem, 4vw, 2.7rem);
  font-style: italic;
  font-weight: 400;
  line-height: 1.1;
}

.summary { color: var(--faded) }

dialog { background: var(--slip) }
dialog h2 { font-size: 1.6rem; font-style: italic; font-weight: 400 }
.reader { width: min(38rem, 94vw); max-width: none }
.reader blockquote { max-height: 60vh; margin-block: 0.75rem; overflow-y: auto }

.appendix { max-width: 60rem; margin: 3.5rem auto 0 }
.set-aside { margin-bottom: 1rem }
.set-aside button { max-width: 100%; height: auto; white-space: normal; overflow-wrap: anywhere }
.toast { overflow-wrap: anywhere }
.appendix :is(td, th).names { min-width: 7rem; white-space: normal; overflow-wrap: anywhere }
.appendix [role="tabpanel"] { padding-top: 1rem }
