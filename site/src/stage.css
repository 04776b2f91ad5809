.stage {
  display: block;
  width: 100%;
  border-radius: 20px;
  touch-action: none;
  user-select: none;
  -webkit-user-select: none;
}

.cursor-grab { cursor: grab; }
.cursor-grabbing { cursor: grabbing; }

g:focus:not(:focus-visible) { outline: none; }
