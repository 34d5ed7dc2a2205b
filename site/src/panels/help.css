.help { width: 48rem; max-width: calc(100vw - 1.5rem); }

.pieces { display: grid; grid-template-columns: repeat(auto-fit, minmax(min(18rem, 100%), 1fr)); gap: 0.6rem 1.2rem; }
.pieces div { display: flex; align-items: center; gap: 0.7rem; }
.pieces svg { flex: none; width: 4rem; height: 4rem; border-radius: 12px; background: #a9cd7c; --hedge-lift: 20px; --grass: #a9cd7c; --long-grass: #4a853c; }
.pieces p { margin: 0; font-size: 0.85rem; line-height: 1.3; }

h3 { margin: 0; font-size: 1.15rem; }
.key-list { display: block; columns: 12.5rem; column-gap: 2rem; font-size: 0.85rem; }
