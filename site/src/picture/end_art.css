.tape { fill: var(--end-color); }

/* A press here takes the glass, so the glass gets the focus too. */
.tape.in-a-glass { pointer-events: none; }

.charm { fill: var(--end-color); stroke: white; stroke-width: 2.5; }

.skin { fill: #dfa27a; stroke: #a9683f; stroke-width: 1.8; stroke-linecap: round; }
.nail { fill: #f7d5c2; }
.sleeve { fill: #ef6f5e; }
.hair { fill: #47291f; }
.blush { fill: #ee6f6f80; }
.lips { fill: #d9505c; }
.ribbon, .line, .lashes, .eyes { fill: none; stroke-linecap: round; stroke-linejoin: round; }
.ribbon { stroke: #ffd428; stroke-width: 10; }
.line { stroke: #a9683f; stroke-width: 2; }
.lashes { stroke: #33201a; stroke-width: 3; }
.eyes { stroke: #33201a; stroke-width: 8; }

@media (prefers-reduced-motion: no-preference) {
  .arrives { animation: arrive 120ms ease-out; }
}

@keyframes arrive {
  from { opacity: 0; translate: 24px 0; }
}
