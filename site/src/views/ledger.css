.ledger { grid-column: 1 / -1; min-width: 0; }

h2 { margin: 10px 0 2px; font: 700 1.2rem var(--font-heading); }
p { max-width: none; margin: 0 0 14px; color: var(--muted-foreground); }

/* A screen's name or a wording can be any length, and the table would cut it off. */
.ledger :global(th), .outcome { white-space: normal; overflow-wrap: anywhere; }

/* This is a screen's width in ledger.stet. Without it, the last column takes all the spare room. */
.ledger :global(th:last-child) { width: 160px; }

.phrase {
  margin-inline-start: min(var(--depth) * 1.2rem, 50%);
  font: 1.02rem var(--font-heading);
  text-align: start;
  white-space: normal;
  overflow-wrap: anywhere;
}

.phrase:hover, .phrase[aria-pressed="true"] { color: var(--primary-text); }

.fate-dropped, .fate-unfit, small { color: var(--muted-foreground); }

.tie { display: block; font: 0.75rem / 1.5 var(--font-sans); color: var(--foreground); }
