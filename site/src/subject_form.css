.subject-form { width: min(34rem, 94vw); max-width: none }
form > div { display: grid; grid-template-columns: minmax(0, 1fr); gap: 0.4rem }
.alert { margin: 0; overflow-wrap: anywhere }
