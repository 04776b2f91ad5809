.controls {
  container-type: inline-size;
  display: flex;
  flex-wrap: wrap;
  justify-content: center;
  gap: 8px;
}

.pad {
  display: flex;
  flex: 1 1 14rem;
  gap: 6px;
  padding: 8px 8px 11px;
  border-radius: 18px;
  background: color-mix(in srgb, var(--end-color) 11%, white);
}

.shape { flex-basis: 17rem; --end-color: #2c7a72; }

.pad-name {
  display: grid;
  place-content: center;
  justify-items: center;
  width: 4.6rem;
  color: var(--end-color);
  font-size: 0.75rem;
  font-weight: 700;
  white-space: nowrap;
}

.pad-name svg { width: 36px; }

button {
  position: relative;
  flex: 1;
  flex-direction: column;
  gap: 3px;
  min-width: 2.7rem;
  height: 3.6rem;
  padding: 0 2px;
  border: 0;
  background: white;
  box-shadow: 0 3px 0 color-mix(in srgb, var(--end-color) 45%, white);
  color: var(--ink);
  font-size: 0.8rem;
  font-weight: 700;
  white-space: nowrap;
  user-select: none;
  -webkit-user-select: none;
}

button :global(svg) { width: 22px; height: 22px; }
button.any-finger { touch-action: none; }

button[aria-pressed="true"] {
  translate: 0 3px;
  background: var(--end-color);
  box-shadow: none;
  color: white;
}

kbd {
  all: unset;
  position: absolute;
  inset: 3px 6px auto auto;
  font-size: 0.65rem;
  opacity: 0.65;
}

@media (hover: none) {
  kbd { display: none; }
}

@container (width < 56rem) {
  .pad { gap: 4px; padding: 6px 6px 9px; }
  .pad-name { width: 3.8rem; font-size: 0.68rem; }
  button { font-size: 0.66rem; }
  button :global(svg) { width: 18px; height: 18px; }
  kbd { inset: 1px 5px auto auto; font-size: 0.58rem; }
}

@media (orientation: landscape) and (height < 32rem) {
  .controls { grid-area: 1 / 2 / span 2; align-content: center; }
}

/* On a phone these make room for the Stand's counter. */
@media (width < 48rem) and (height < 50rem), (orientation: landscape) and (height < 32rem) {
  :global(.counter) + .controls { gap: 4px; }
  :global(.counter) + .controls .pad { padding-block: 3px 6px; }
  :global(.counter) + .controls .pad-name svg { width: 26px; }
  :global(.counter) + .controls button { height: 2.6rem; gap: 1px; }
}
