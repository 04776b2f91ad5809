.shadow { fill: #1c4d5510; }
.inside { fill: #ffffff70; }
.drink { opacity: 0.85; }
.surface { stroke: #ffffff80; stroke-width: 4; }
.walls { fill: #f2fcff; stroke: #4f8593; stroke-width: 1.7; stroke-linejoin: round; }
.rim { stroke: #4f859355; stroke-width: 1.5; }
.shine { stroke: #ffffff90; stroke-width: 6; stroke-linecap: round; }
.label { fill: #fffdf6; }
.amount { fill: var(--ink); font-size: 17px; font-weight: 700; text-anchor: middle; }

/* On a phone the picture is a third of its size, and a count has to be 11 pixels tall. */
@media (width < 48rem), (orientation: landscape) and (height < 32rem) {
  .label { transform: translateY(-21px) scale(2.8, 2.15); }
  .amount { font-size: 53px; translate: 0 24px; }
}

.handle { fill: transparent; stroke: #4f8593; stroke-width: 8; stroke-linecap: round; }
.cup-name { fill: var(--ink); font-size: 40px; font-weight: 700; text-anchor: middle; }
.order-line { stroke: var(--ink); stroke-width: 3.5; stroke-dasharray: 12 5.3; }
.order-arrows { stroke: var(--ink); stroke-width: 2.5; stroke-linejoin: round; }

.cover-0 { fill: #d9836a; }
.cover-1 { fill: #5f8fa8; }
.cover-2 { fill: #e3bd72; }
.cover-3 { fill: #7fa885; }
.cover-4 { fill: #8d7fab; }
.bands { stroke: #0000001f; stroke-width: 4; }
.title { stroke: #ffffff8c; stroke-width: 5; stroke-linecap: round; }
