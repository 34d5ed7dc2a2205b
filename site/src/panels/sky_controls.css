.sky-controls { position: absolute; inset: 0.75rem 0.75rem auto; display: flex; align-items: center; justify-content: space-between; gap: 0.5rem; }

.seasons { display: flex; padding: 3px; border-radius: 2rem; background: rgb(255 252 243 / 0.65); color: var(--ink); }
.seasons button { display: flex; align-items: center; gap: 0.35rem; padding: 0.4rem 0.85rem; border-radius: 2rem; font-weight: 600; cursor: pointer; }
.seasons [aria-pressed="true"] { background: var(--ink); color: #fffcf3; }

.run { min-height: 2.5rem; padding-inline: 1.1rem; border-radius: 2rem; font-weight: 700; box-shadow: 0 2px 8px rgb(60 20 0 / 0.25); }

.time-of-year { display: flex; align-items: center; gap: 0.4rem; margin: 0; padding: 0.3rem 1rem; border-radius: 2rem; background: rgb(255 252 243 / 0.8); color: var(--ink); font: 700 1.15rem/1.6 var(--font-heading); }

@media (max-width: 40rem) {
  .sky-controls { position: static; padding: 0.4rem; font-size: 0.875rem; }
}
