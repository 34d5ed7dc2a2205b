.rosette { flex: none; width: 1.15em; height: 1.5em; fill: currentColor; }
.won-blue { color: #3f78c8; }
.won-gold { color: #e6a817; }
.tails { fill: color-mix(in oklab, currentColor, black 20%); }
circle { stroke: #fffcf3; stroke-width: 1.5; }
