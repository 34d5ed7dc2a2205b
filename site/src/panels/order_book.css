.order-book { display: grid; gap: 0.5rem; outline: none; }
p { margin: 0; }
.story { color: var(--muted-foreground); font: italic 1rem/1.25 var(--font-heading); }

ul { display: grid; gap: 0.5rem; margin: 0; padding: 0; list-style: none; }
.order { display: grid; grid-template-columns: auto 1fr; align-items: center; column-gap: 0.6rem; margin: 0; font-size: 0.875rem; line-height: 1.3; }
.order small { color: var(--muted-foreground); font-size: 0.8rem; }
.tick { display: grid; grid-row: span 2; place-items: center; width: 1.6rem; height: 1.6rem; border: 2px dashed color-mix(in oklab, var(--taste), white 20%); border-radius: 50%; color: white; }
.filled .tick { border: none; background: var(--taste); }

.outlook { padding: 0.4rem 0.6rem; border-radius: 8px; background: light-dark(#f6eedb, #383126); font-size: 0.8rem; }
.known-gold { color: var(--muted-foreground); font-size: 0.8rem; }
.ready { background: #fbdb6b; color: var(--ink); font-weight: 600; }

/* On a phone this is above the hill, which mustn't move under a finger as the words change. */
@media (max-width: 40rem) {
  .outlook { box-sizing: content-box; min-height: 2lh; align-content: center; }
}
