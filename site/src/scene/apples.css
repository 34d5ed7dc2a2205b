.worn-grass {
  fill: none;
  stroke: #fff9dc;
  stroke-width: 15;
  stroke-linecap: round;
  stroke-linejoin: round;
  opacity: calc(var(--track-opacity) * 0.5);
}

.track {
  fill: none;
  stroke: color-mix(in oklab, var(--skin), #302010 12%);
  stroke-width: 5.5;
  stroke-linecap: round;
  stroke-dasharray: 0 11;
  opacity: var(--track-opacity);
}
.pointed { stroke-width: 7.5; opacity: 1; animation: trickle 0.4s linear 12; }
@keyframes trickle { to { stroke-dashoffset: -11; } }
