.target { fill: transparent; outline: none; cursor: pointer; pointer-events: fill; stroke-linejoin: round; }
.pointed { stroke: rgb(255 255 255 / 0.85); stroke-width: 2; }
.target:focus-visible { stroke: var(--ink); stroke-width: 3; }
.movable { cursor: grab; }
