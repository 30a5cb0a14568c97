.fields { display: grid; grid-template-columns: 1fr 1fr 1.25fr; gap: 12px 8px; white-space: normal; }
.fields > * { min-width: 0; margin: 0; }
.name, .limit { grid-column: span 2; }

input, select { width: 100%; min-width: 0; }
small, button { grid-column: 1 / -1; }
small { color: var(--muted-foreground); }
