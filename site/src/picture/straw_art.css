path { fill: none; }
.straw-shadow { stroke: #1c4d5514; stroke-width: 19; translate: 9px 13px; }
.straw-backing { stroke: #cdeae4; stroke-width: 19; }
.straw-body { stroke: #ffffff94; stroke-width: 19; }
.slug { stroke-width: 14; }
.pulp { stroke: #ffffffc0; stroke-width: 4.5; stroke-linecap: round; }
.straw-walls { stroke: #4f8593; stroke-width: 1.7; stroke-linecap: round; }
.straw-shine { stroke: #ffffff8c; stroke-width: 2.4; translate: -2.6px -2.9px; }
