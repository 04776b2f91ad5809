.caption {
  display: grid;
  place-content: center;
  min-height: 2.4rem;
  margin: 0 0 -10px;
  padding: 0 12px;
  border-radius: 20px 20px 0 0;
  background: var(--ink);
  color: white;
  font-size: clamp(0.8rem, 2.2dvh, 0.95rem);
  line-height: 1.2;
  text-align: center;
}

.news { color: #ffe370; }

/* There's room for the longest caption, so that a change never moves the buttons under a finger. */
@media (width < 36rem) {
  .caption { min-height: 3.5rem; font-size: 0.85rem; }
}
