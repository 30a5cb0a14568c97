aside { display: flex; flex-direction: column; gap: 12px; min-height: 23rem; padding: 16px 18px; outline: none; }
aside > * { margin: 0; }

h2 { margin: 0; font: 700 1.3rem / 1.25 var(--font-heading); }
h3 { margin: 0; font: 0.8rem var(--font-sans); color: var(--muted-foreground); }

ol { display: grid; gap: 14px; padding: 8px 0; list-style: none; color: var(--muted-foreground); }
ol li { position: relative; min-height: 26px; margin: 0; padding: 3px 0 0 38px; }
ol b { color: var(--foreground); }

ol li::before {
  content: counter(list-item);
  position: absolute;
  inset: 0 auto auto 0;
  width: 26px;
  border-radius: 50%;
  font-weight: 700;
  line-height: 26px;
  text-align: center;
  color: var(--foreground);
  background: #8b93ff38;
}

aside > .try { margin-top: auto; padding: 10px 12px; border-radius: 8px; background: #8b93ff1c; }

header { display: grid; grid-template-columns: minmax(0, 1fr) auto; align-items: baseline; }

.quote {
  display: -webkit-box;
  -webkit-box-orient: vertical;
  -webkit-line-clamp: 2;
  overflow: hidden;
  overflow-wrap: anywhere;
  font-size: 1.15rem;
}

.outer {
  grid-column: 1 / -1;
  display: block;
  overflow: hidden;
  white-space: nowrap;
  text-overflow: ellipsis;
  font-size: 0.8rem;
  color: var(--primary-text);
}

.fates { display: grid; grid-template-columns: repeat(3, auto); gap: 6px; padding: 0; list-style: none; font-size: 0.75rem; }
.fates li { margin: 0; overflow-wrap: anywhere; }
.fates li::before { display: block; width: auto; margin: 0 0 4px; }
.fates .fate-dropped { color: var(--muted-foreground); }

.stars { display: flex; align-items: center; }
.stars button { display: flex; padding: 3px; font-size: 1.2rem; color: var(--muted-foreground); }
.stars .lit { color: var(--foreground); }
.stars .lit :global(svg) { fill: currentColor; }
.rating { margin-inline-start: auto; font-size: 0.8rem; color: var(--muted-foreground); }

.extent { display: flex; flex-wrap: wrap; align-items: center; justify-content: space-between; }

aside > .join {
  display: flex;
  flex-wrap: wrap;
  align-items: center;
  justify-content: space-between;
  gap: 8px;
  margin-top: auto;
  padding-top: 12px;
  border-top: 1px solid var(--border);
}

.join button { padding-inline: 8px; font-size: 0.75rem; }
.excerpt { width: 100%; margin: 0; font: italic 1rem / 1.35 var(--font-heading); overflow-wrap: anywhere; }

@media (max-width: 900px) {
  aside { min-height: 0; }
}
