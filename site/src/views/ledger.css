.ledger { grid-column: 1 / -1; min-width: 0; }

h2 { margin: 10px 0 2px; font: 700 1.2rem var(--font-heading); }
p { max-width: none; margin: 0 0 14px; color: var(--muted-foreground); }

.phrase {
  margin-inline-start: calc(var(--depth) * 1.2rem);
  font: 1.02rem var(--font-heading);
  text-align: start;
  white-space: normal;
  overflow-wrap: anywhere;
}

.phrase:hover, .phrase[aria-pressed="true"] { color: var(--primary-text); }

.fate-dropped, .fate-unfit, small { color: var(--muted-foreground); }
