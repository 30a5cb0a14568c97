.ends { display: flex; align-items: center; font-size: 0.8rem; color: var(--muted-foreground); }

span { margin-inline: 8px 2px; }
button { width: 24px; min-width: 0; padding: 0; }
