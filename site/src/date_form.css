.date-form { width: min(28rem, 94vw); max-width: none }
.parts { display: grid; grid-template-columns: minmax(0, 3fr) minmax(0, 7fr) minmax(0, 4fr); gap: 0.5rem }
.parts :is(input, select) { width: 100%; min-width: 0 }
p { margin: 0 }
