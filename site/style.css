@import "stet/look";

@palette { color: #d62f6f; gray: warm }

:root {
  --ink: #23434b;
  --radius: 12px;
  --font-sans: ui-rounded, "SF Pro Rounded", "Nunito", "Trebuchet MS", system-ui, sans-serif;
}

body { background: #fff9e8; }

/* The picture is as large as it can be while the buttons under it stay in the window. */
main {
  display: grid;
  grid-template-columns: minmax(0, max((100dvh - 13rem) * 1200 / 720, 34rem));
  place-content: center;
  gap: 10px 16px;
  min-height: 100dvh;
  padding: 10px 14px;
  background: none;
  color: var(--ink);
}

.star-end { --end-color: #4553c4; }
.heart-end { --end-color: #c92f3f; }

.toasts { --toasts-inset: 1rem 1rem auto auto; }
