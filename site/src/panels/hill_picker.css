.hill-picker { width: 100%; height: auto; white-space: normal; text-align: start; border-color: var(--rule); background-color: transparent; cursor: pointer; }
.hill-title { font: 700 1.2rem var(--font-heading); }
small { flex: none; margin-inline-start: auto; color: var(--muted-foreground); }
.hill-name { white-space: normal; }
