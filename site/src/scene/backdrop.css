stop, path { transition: stop-color 0.8s, fill 0.8s; }

.sky-top { stop-color: var(--sky-top); }
.sky-low { stop-color: var(--sky-low); }
.sun { fill: #fff6c9; translate: var(--sun); transition: translate 1.4s ease-in-out; }
.cloud { fill: white; opacity: 0.8; }
.far-hills { fill: color-mix(in oklab, var(--distance), var(--sky-low) 50%); }
.near-hills { fill: var(--distance); }
.hillside { fill: var(--grass); }

.turf { fill: #fffde0; stroke: #fffde0; stroke-width: 4; stroke-linejoin: round; opacity: 0.12; }
.shade-1 { opacity: 0.17; }
.shade-2 { opacity: 0.22; }
.tuft { fill: none; stroke: var(--long-grass); stroke-width: 1.4; stroke-linecap: round; opacity: 0.4; }
.daisy { fill: #f5c842; stroke: white; stroke-width: 2.2; stroke-dasharray: 1.9 0.6; opacity: 0.8; }

.fence { stroke: #8a6843; stroke-width: 3; }
.posts { stroke-width: 16; stroke-dasharray: 5 36.4; }
