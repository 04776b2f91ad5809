section { flex: 1; }
h2 { display: flex; align-items: baseline; justify-content: space-between; }
details { margin: 0; padding: 0; border: 0; }

summary {
  justify-content: start;
  gap: 8px;
  min-height: clamp(1.9rem, 5dvh, 2.8rem);
  padding: 0;
  font-weight: 400;
  outline-offset: -2px;
}

summary::after { margin-left: auto; }
summary img, summary :global(svg) { flex: none; width: 22px; height: 22px; color: #c9b36a; }
p { margin: 0 0 6px 30px; color: var(--muted-foreground); font-size: 0.8rem; line-height: 1.35; }

.tip { margin: auto 0 0; }

@media (height < 48rem) {
  .tip { display: none; }
}

@media (prefers-reduced-motion: no-preference) {
  img { animation: stamp 500ms ease-out; }
}

@keyframes stamp {
  from { scale: 2.5; rotate: -120deg; opacity: 0; }
}
