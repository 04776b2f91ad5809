.counter {
  display: grid;
  gap: 4px 14px;
  padding: 8px 12px 11px;
  border-radius: 18px;
  background: white;
  box-shadow: 0 3px 0 #f1e3b8;
  font-size: 0.75rem;
  line-height: 1.25;
}

.figures, .receipt { display: flex; flex-wrap: wrap; align-content: start; gap: 1px 8px; }
.figures { justify-content: space-between; margin: 0; padding: 0; font-weight: 700; list-style: none; }
.figures li { margin: 0; }

/* These keep their room, so that a change never moves the buttons under a finger. */
.order { display: flex; align-items: center; gap: 10px; min-height: 2.7rem; }
.receipt { min-height: 1.25em; }

.order b { font-size: 1.25rem; }
.order > .swatch { flex: none; width: 2.3rem; }
.order .takings { flex: 1; font-size: 1rem; }
.recipe { margin: 0; }
.recipe span { white-space: nowrap; }
.recipe .swatch { display: inline; width: 0.8em; margin-right: 0.2em; }

.coin {
  display: inline-block;
  width: 1em;
  height: 1em;
  margin-right: 0.3em;
  border: 0.17em solid #c9930a;
  border-radius: 50%;
  background: #ffd428;
  vertical-align: -0.15em;
}

.buttons { display: flex; gap: 6px; }
.buttons button { flex: 1; gap: 4px; min-height: 2.5rem; padding: 0 4px; white-space: nowrap; }
button { font-size: inherit; font-weight: 700; }

/* Under a wide picture, the order goes beside the buttons. */
@media (width >= 48rem) and (height >= 32rem) {
  .counter { grid-template: "order buttons" "receipt figures" / 1fr 22rem; }
  .order { grid-area: order; }
  .buttons { grid-area: buttons; align-items: center; }
  .receipt { grid-area: receipt; }
  .figures { grid-area: figures; }
}

/* A window that's too low for that has it beside the picture. */
@media (width >= 78rem) and (32rem <= height < 47.5rem) {
  .counter {
    grid-area: 1 / 2 / span 3;
    grid-template: "figures" "order" 6rem "buttons" "receipt" 1fr / 1fr;
    gap: 12px;
    padding: 14px;
    font-size: 0.85rem;
  }

  .figures, .buttons, .receipt { flex-direction: column; align-items: stretch; gap: 6px; }
  .order { flex-wrap: wrap; align-content: center; }
  .order > div { flex: 1; }
  .order .takings { flex-basis: 100%; }
}

@media (width < 24rem) {
  .counter { font-size: 0.68rem; }
}

@media (orientation: landscape) and (height < 32rem) {
  .counter { grid-area: 1 / 2 / span 2; gap: 2px; padding: 5px 8px 7px; font-size: 0.68rem; }
  .figures { min-height: 2.6em; }
  .order { min-height: 2.4rem; }
  .order b { font-size: 1.05rem; }
  .order > .swatch { width: 1.9rem; }
  .receipt { min-height: 2.6em; }
  .buttons button { min-height: 2.25rem; }
}
