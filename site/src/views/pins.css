.pins { display: grid; grid-template-columns: repeat(auto-fill, minmax(6.5rem, 1fr)); align-items: end; gap: 6px; }

label { min-width: 0; gap: 2px; font-size: 0.75rem; font-weight: 400; color: var(--muted-foreground); overflow-wrap: anywhere; }
b { color: var(--ink); }
select { width: 100%; min-width: 0; font-size: 0.8rem; text-overflow: ellipsis; }
