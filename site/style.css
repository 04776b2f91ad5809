@import "stet/look";

@palette { color: #d62f6f; gray: warm }

:root {
  --ink: #23434b;
  --radius: 12px;
  --font-sans: ui-rounded, "SF Pro Rounded", "Nunito", "Trebuchet MS", system-ui, sans-serif;
}

body { background: #fff9e8; }

main {
  /* The picture is as large as it can be while the buttons under it stay in the window. */
  --picture-width: calc((100dvh - 13.2rem) * 1200 / 720);

  display: grid;
  grid-template-columns: minmax(0, max(var(--picture-width), 46rem)) 15rem;
  place-content: center;
  gap: 10px 14px;
  min-height: 100dvh;
  padding: 10px 14px;
  background: none;
  color: var(--ink);
}

main > header {
  display: flex;
  flex-wrap: wrap;
  grid-column: 1 / -1;
  align-items: center;
  gap: 6px 10px;
}

h1 {
  display: flex;
  flex: 1 0 auto;
  margin: 0;
  align-items: center;
  gap: 0.4em;
  font-size: clamp(1rem, 1.6vw, 1.4rem);
  white-space: nowrap;
}

h1 img { width: 1.4em; }

[role="tablist"] {
  gap: 0;
  padding: 4px;
  border: 0;
  border-radius: 99px;
  background: #faedc0;
  box-shadow: none;
}

[role="tab"] {
  min-height: 2.1rem;
  padding: 0 clamp(8px, 0.8vw, 12px);
  border: 0;
  border-radius: 99px;
  box-shadow: none;
  color: var(--ink);
  font-weight: 700;
}

[role="tab"][aria-selected="true"] { background: var(--ink); color: white; }

[role="tabpanel"] { margin: 0; padding: 0; }

/* Tab never stops here. */
.toy { outline: none; }

.toy, aside, .panel {
  display: flex;
  flex-direction: column;
  gap: 10px;
}

.panel {
  padding: 14px 16px;
  border-radius: 18px;
  background: white;
  box-shadow: 0 3px 0 #f1e3b8;
  font-size: 0.85rem;
}

.panel h2 { margin: 0; font-size: 1rem; }

@media (width < 64rem) {
  main { grid-template-columns: minmax(0, max(var(--picture-width), 46rem)); align-content: start; }
  aside { flex-flow: row wrap; }
  aside > section.panel { flex: 1 1 15rem; }
}

@media (width < 56rem) {
  [role="tablist"] { flex-basis: 100%; order: 1; }
  [role="tab"] { flex: auto; justify-content: center; }
}

@media (width < 48rem) {
  main { padding-inline: 6px; }
  [role="tab"] { padding: 0 3px; font-size: min(0.8rem, 3.3vw); }
}

/* The Stand's counter goes under the picture, or beside it in a window that's wide and low. */
main:has(.counter) { --picture-width: calc((100dvh - 19.6rem) * 1200 / 720); }

@media (width >= 78rem) and (32rem <= height < 47.5rem) {
  main:has(.counter) {
    --picture-width: calc((100dvh - 13.2rem) * 1200 / 720);

    grid-template-columns: minmax(0, calc(max(var(--picture-width), 46rem) + 14rem)) 15rem;
  }

  .toy:has(.counter) { display: grid; grid-template-columns: minmax(0, 1fr) calc(14rem - 10px); }
}

/* On a phone that's on its side, the picture and its buttons go side by side and fill the screen. */
@media (orientation: landscape) and (height < 32rem) {
  main { grid-template-columns: minmax(0, 1fr); }

  /* A second row here would push the table off the screen. */
  main > header { flex-wrap: nowrap; }
  h1 { flex: 0 1 auto; min-width: 1.4em; }
  h1 span { overflow: hidden; text-overflow: ellipsis; }
  main > header .wide-only { display: none; }
  [role="tablist"] { flex: 1 0 auto; order: 0; }
  [role="tab"] { flex: auto; justify-content: center; padding: 0 6px; font-size: 0.8rem; }

  main .toy {
    display: grid;
    grid-template: auto 1fr / minmax(0, calc((100dvh - 6.6rem) * 1200 / 720)) 17rem;
    justify-content: center;
  }

  /* The counter and the buttons share the right side. */
  main .toy:has(.counter) { grid-template-rows: auto auto 1fr; }
  main .toy:has(.counter) > .stage { grid-area: 2 / 1 / span 2; }
  main .toy:has(.counter) > .controls { grid-area: 3 / 2; align-content: start; margin-top: -4px; }
}

.star-end { --end-color: #4553c4; }
.heart-end { --end-color: #c92f3f; }

/* Toasts keep clear of the header's buttons, and of those that may be being held. */
.toasts { --toasts-inset: 3.8rem 0.9rem auto auto; width: 16rem; }

@media (orientation: landscape) and (height < 32rem) {
  main:has(.counter) .toasts { --toasts-inset: 3.8rem auto auto 0.9rem; }
}

.toast { border: 0; background: #ffe370; font-size: 0.8rem; font-weight: 700; }
