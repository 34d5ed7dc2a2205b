.shed { padding-inline: 0.5rem; }

.calendar-row {
  display: grid;
  grid-template-columns: 1.25rem 1fr 6.4rem 1.4rem;
  align-items: center;
  gap: 0.4rem;
  width: 100%;
  padding: 0.3rem 0.5rem;
  text-align: start;
}
header.calendar-row { align-items: start; padding-block: 0 0.15rem; }
h2 { grid-column: span 2; }

.tool { border-radius: 8px; font-size: 0.875rem; cursor: pointer; }
.tool:hover:enabled { background: light-dark(#f6eedb, #383126); }
.tool[aria-pressed="true"]:enabled { background: light-dark(#fdeec4, #4a3d22); box-shadow: inset 0 0 0 2px #d59a23; }
.tool:disabled { cursor: default; opacity: 0.4; }
.calendar-row:disabled { opacity: 0.8; }

.name { font-weight: 600; white-space: nowrap; }
.name small { color: var(--muted-foreground); font-weight: 400; }
.stock { font-size: 0.75rem; font-weight: 600; text-align: end; font-variant-numeric: tabular-nums; }
.used-up { color: var(--muted-foreground); font-weight: 400; }

.weeks {
  display: grid;
  grid-template-columns: repeat(6, 1fr);
  gap: 0 2px;
  color: var(--muted-foreground);
  font-size: 0.7rem;
  line-height: 1.25;
  text-align: center;
}
.weeks-title { grid-column: 1 / -1; }
.week { height: 0.95rem; border-radius: 50%; background: var(--rule); scale: 0.35; }
.blooms { background: radial-gradient(circle, white 20%, var(--petals) 26%); box-shadow: inset 0 0 0 1px var(--skin); scale: 1; }

.fittings { display: grid; grid-template-columns: 1fr 2.8fr 1fr 1fr; margin-top: 0.4rem; padding-top: 0.4rem; border-top: 1px solid var(--rule); }
.fitting { display: grid; align-content: start; justify-items: center; gap: 0; padding: 0.3rem 0; font-size: 0.8rem; line-height: 1.25; }
.fitting svg { --hedge-lift: 12px; --long-grass: #4a853c; width: 3rem; height: 2.5rem; }
.fitting .spade { width: 3rem; height: 2.5rem; padding: 0.35rem; color: #a0703f; }

.for-ground .fittings { grid-template-columns: repeat(4, 1fr); }
.for-ground .hedges { grid-column: span 2; }

/* A bracket joins the two hedges to their one count. */
.hedges { display: grid; grid-template-columns: 1fr 1fr; }
.hedges .fitting { padding-bottom: 0.1rem; }
.hedges .stock { display: flex; grid-column: 1 / -1; gap: 0.3rem; padding: 0 1.2rem 0.2rem; line-height: 1.25; }
.hedges .stock::before, .hedges .stock::after { flex: 1; height: 0.55em; border: solid var(--muted-foreground); border-width: 0 0 1px 1px; border-radius: 0 0 0 4px; content: ""; }
.hedges .stock::after { scale: -1 1; }

@media (pointer: coarse) {
  button.calendar-row { min-height: 2.1rem; }
}
