.eyes, .expression, .glasses, .earrings { fill: none; stroke: #2a1a1c; stroke-linecap: round; stroke-linejoin: round }
.eyes { stroke-width: 2.8 }
.expression { stroke-width: 1.5 }
.expression.grin { fill: white; stroke-width: 1.1 }
.glasses { stroke-width: 0.9; fill: #fff4 }
.earrings { stroke: #ffd34d; stroke-width: 4 }
