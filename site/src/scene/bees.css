.range-fill { fill: #ffe566; opacity: 0.17; }
.pointed .range-fill { opacity: 0.45; }
.range-edge { fill: none; stroke: #fff0a0; stroke-width: 2.5; stroke-linecap: round; }

.thread { fill: none; stroke: #b5481f; stroke-width: 3; stroke-linecap: round; stroke-dasharray: 1 6; }

.bee { animation: round calc(var(--bee-lap, 6s) * var(--slowness)) ease-in-out infinite; }
@keyframes round {
  0%, 100% { translate: var(--hive); }
  28%, 36% { translate: var(--partner); }
  64%, 72% { translate: var(--tree); }
}

.bobbing { animation: bob calc(0.35s * var(--slowness)) ease-in-out infinite alternate; }
@keyframes bob { to { translate: 0 -8px; } }

.wing { fill: white; opacity: 0.9; }

@media (prefers-reduced-motion: reduce) {
  .bee { display: none; }
}
