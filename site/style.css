@import "stet/look";

@palette { color: #d62f6f; gray: warm }

:root {
  --ink: #23434b;
  --radius: 12px;
  --font-sans: ui-rounded, "SF Pro Rounded", "Nunito", "Trebuchet MS", system-ui, sans-serif;
}

.stage { display: block; width: 100%; }

.star-end { --end-color: #4553c4; }
.heart-end { --end-color: #c92f3f; }
