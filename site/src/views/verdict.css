footer { min-height: 40px; font-size: 0.78rem; font-variant-numeric: tabular-nums; color: var(--muted-foreground); }

.meter { height: 4px; margin-top: 10px; border-radius: 2px; background: var(--border); }
.meter > div { height: 100%; border-radius: inherit; background: var(--ink); transition: width 0.25s; }

.score { display: flex; justify-content: space-between; margin: 5px 0 0; }
.remedies { display: flex; flex-wrap: wrap; align-items: center; gap: 6px; margin: 8px 0 0; color: #ffb9b3; }
