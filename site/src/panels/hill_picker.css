.hill-picker { width: 100%; border-color: var(--rule); background-color: transparent; cursor: pointer; }
.hill-title { font: 700 1.2rem var(--font-heading); }
small { margin-inline-start: auto; color: var(--muted-foreground); }
