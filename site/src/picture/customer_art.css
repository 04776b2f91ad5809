.fur { stroke: #5a4034; stroke-width: 3; stroke-linejoin: round; }
.feature, .eyes, .cheeks { fill: none; stroke: #33201a; stroke-linecap: round; stroke-linejoin: round; }
.feature { stroke-width: 4.5; }
.eyes { stroke-width: 12; }
.cheeks { stroke: #ee6f6f90; stroke-width: 20; }
.nose { fill: #33201a; }
.grin { fill: #a82b3d; }
