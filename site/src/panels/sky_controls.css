.sky-controls { position: absolute; inset: 0.75rem 0.75rem auto; display: flex; align-items: center; justify-content: space-between; gap: 0.5rem; }

.seasons { display: flex; padding: 3px; border-radius: 2rem; background: rgb(255 252 243 / 0.65); color: var(--ink); }
.seasons button { display: flex; align-items: center; gap: 0.35rem; padding: 0.4rem 0.85rem; border-radius: 2rem; font-weight: 600; cursor: pointer; }
.seasons [aria-pressed="true"] { background: var(--ink); color: #fffcf3; }
