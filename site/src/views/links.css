.links, .links > div { display: grid; grid-template-columns: minmax(0, 1fr); }

/* The fields' hidden announcements quote a phrase too, and a long word in one would widen the page. */
.links { gap: 8px; overflow-wrap: anywhere; }
.links > div { gap: 2px; }

label, h3 { margin: 0; font: 400 0.75rem var(--font-sans); color: var(--muted-foreground); }

ul { margin: 0; padding: 0; list-style: none; }
li { display: flex; align-items: center; justify-content: space-between; margin: 0; font-size: 0.85rem; }

/* A phrase can be any length, and the list would grow past a phone's edge. */
.option { max-width: min(19rem, 100vw - 6rem); white-space: normal; overflow-wrap: anywhere; }
