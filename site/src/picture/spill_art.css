@media (prefers-reduced-motion: no-preference) {
  .sponge { animation: scrub 180ms ease-in-out infinite alternate; }
}

@keyframes scrub {
  from { translate: -22px 0; rotate: -4deg; }
  to { translate: 22px 0; rotate: 4deg; }
}
