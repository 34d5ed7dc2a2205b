.form { display: grid; gap: 0.5rem; }
.form h2 { outline: none; }
.form p { margin: -0.4rem 0 0; font-size: 0.85rem; }
.form label { gap: 0.15rem; font-size: 0.8rem; white-space: nowrap; }
.form :is(input, select, textarea) { width: 100%; min-width: 0; }
.fault { display: block; margin-top: 0.15rem; font-size: 0.8rem; line-height: 1.2; }

.counts { display: grid; grid-template-columns: repeat(3, minmax(0, 1fr)); gap: 0.5rem; }

.order-fields { display: grid; grid-template-columns: minmax(0, 5fr) minmax(0, 4fr) minmax(0, 7fr); align-items: start; gap: 0.4rem; padding-bottom: 0.7rem; border-bottom: 1px solid var(--rule); }
.order-fields:last-child { padding-bottom: 0.2rem; border-bottom: none; }
.whose { display: grid; grid-column: 1 / -1; grid-template-columns: 1fr auto; align-items: end; column-gap: 0.3rem; }
.whose .fault { grid-column: 1 / -1; }

/* A phone zooms in on a field with smaller letters than these. */
@media (pointer: coarse) {
  .form :is(input, select, textarea) { font-size: 1rem; }
}

@media (max-width: 40rem) {
  .naming { order: -1; }
}
