.tags { pointer-events: none; }

text { fill: var(--ink); font-size: 13px; font-weight: 700; text-anchor: middle; dominant-baseline: central; }

.crop-tag circle { fill: #fffcf3; stroke: var(--skin); stroke-width: 2.5; }
.bare circle { fill: var(--ink); stroke: #fffcf3; stroke-width: 1.5; }
.bare text { fill: white; }

.press-tag rect { fill: var(--taste); stroke: #fffcf3; stroke-width: 1.5; }
.press-tag text { fill: white; font-size: 12px; }

.grass-tag rect { fill: #ffb03a; stroke: var(--ink); stroke-width: 1.5; }
.grass-tag text { font-size: 12px; }

/* The hill shrinks to fit a phone, but its numbers still have to be read. Every spot of the
   phone's layout in tags.stet rests on this 1.7, and so does the -14px in markers.css. */
.on-phone :is(circle, rect, text) { scale: 1.7; }
