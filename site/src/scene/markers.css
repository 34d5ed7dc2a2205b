.marker { fill: #fffde0; font: 700 14px var(--font-heading); text-anchor: middle; }

/* The hill shrinks to fit a phone, but its plots' names still have to be read. */
@media (max-width: 40rem) {
  .marker { fill: var(--ink); font: 700 32px var(--font-sans); }
  .letter { fill: currentColor; translate: 0 50px; }

  /* In rows 1 to 6, a heap's tag may hang over the hill's left edge. This clears it, so it rests on
     `phone_beside_hill` in tags.stet, and on the 1.7 in tags.css. */
  .by-margin { translate: -14px 0; }
}
