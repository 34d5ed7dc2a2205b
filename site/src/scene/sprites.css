.shadow { fill: rgb(40 60 20 / 0.2); }

.tree { --crown: var(--leaves); }
.tree.in-blossom { --crown: var(--petals); }
.crown { fill: var(--crown); stroke: rgb(50 50 20 / 0.35); transition: fill 0.5s; }
.crown-shade { fill: color-mix(in oklab, var(--crown), #3a2a30 32%); transition: fill 0.5s; }
.blossom { fill: #fffdf8; opacity: 0; transition: opacity 0.5s; }
.in-blossom .blossom { opacity: 0.92; }

.fruit {
  fill: var(--skin);
  stroke: #fff8e1;
  stroke-width: 1;
  scale: var(--ripeness, 1);
  transform-box: fill-box;
  transform-origin: center;
  transition: scale 1s;
}

/* On the hill a hedge lies below the apples' path. As an icon, it can be raised to the middle. */
.hedge { translate: 0 calc(-1 * var(--hedge-lift, 0px)); }
.hedge-arrows { fill: none; stroke: #d6ecae; stroke-width: 2.4; stroke-linecap: round; stroke-linejoin: round; }
.blades { fill: var(--long-grass); stroke: var(--grass); stroke-width: 0.8; transition: fill 0.8s; }
