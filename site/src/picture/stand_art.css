.shelf { fill: #d6a86c; }
.outline, .tin, .speech { stroke: #4f8593; stroke-width: 3; stroke-linejoin: round; }
.outline { fill: none; }
.tin { fill: #b4c3c9; }
.speech { fill: #fffdf6; }
text { fill: var(--ink); font-size: 46px; font-weight: 700; text-anchor: middle; }

@media (prefers-reduced-motion: no-preference) {
  .walks-up { animation: walk-up 400ms ease-out; }
  .hops { animation: hop 200ms ease-out 6 alternate; }
}

@keyframes walk-up {
  from { translate: 280px 0; }
}

@keyframes hop {
  to { translate: 0 -14px; }
}
