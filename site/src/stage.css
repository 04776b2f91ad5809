.stage {
  display: block;
  width: 100%;
  border-radius: 0 0 20px 20px;
  touch-action: none;
  user-select: none;
  -webkit-user-select: none;
}

.cursor-pencil { cursor: crosshair; }
.cursor-grab { cursor: grab; }
.cursor-grabbing { cursor: grabbing; }

g:focus:not(:focus-visible) { outline: none; }

.straw-stop { fill: none; pointer-events: none; }
g:focus > .straw-stop { fill: #2c7a7260; }

.pencil-line {
  fill: none;
  stroke: #2c7a72;
  stroke-width: 9;
  stroke-dasharray: 1 15;
  stroke-linecap: round;
  stroke-linejoin: round;
}
