.quill {
  grid-area: 1 / 1;
  align-self: start;
  width: 100%;
  overflow: visible;
  pointer-events: none;
  will-change: transform;
}

.quill.resting { opacity: 0; translate: 0 -30px; transition: opacity 0.7s, translate 0.7s }

.feather { stroke: #5d4c36; stroke-width: 0.7; stroke-linejoin: round }
.vane { fill: #fffdf6 }
.barbs { fill: none; stroke-opacity: 0.45 }
.shaft { fill: #dcc9a2 }
.nib { fill: #241c14 }
