.apple-icon { flex: none; width: 1.4em; height: 1.4em; vertical-align: -0.3em; }
.skin { fill: var(--skin); stroke: color-mix(in oklab, var(--skin), black 30%); stroke-width: 0.9; }
.shine { fill: none; stroke: white; stroke-width: 1.5; stroke-linecap: round; opacity: 0.55; }
