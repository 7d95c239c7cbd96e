.buttons { display: flex; width: max-content; margin-inline-start: auto }
.buttons button { margin-inline: 0 }
