header {
  display: flex;
  flex-wrap: wrap;
  align-items: center;
  gap: 8px 28px;
  padding: 9px var(--gutter);
  border-bottom: 1px solid var(--border);
}

/* The logo is three underlines. */
h1 {
  margin: 0;
  padding-inline-start: 34px;
  font: 700 1.25rem var(--font-heading);
  white-space: nowrap;
  background:
    linear-gradient(#ffc24b 0 0) 0 20% / 10px 3px no-repeat,
    linear-gradient(#ff6fae 0 0) 0 50% / 17px 3px no-repeat,
    linear-gradient(#45d4f0 0 0) 0 80% / 24px 3px no-repeat;
}

h1 span { font-weight: 400; font-style: italic; }

.commands { display: flex; flex-wrap: wrap; align-items: center; gap: 6px; margin-inline-start: auto; }
