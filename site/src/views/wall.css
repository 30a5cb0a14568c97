.wall {
  container-type: inline-size;
  display: flex;
  justify-content: safe center;
  gap: 20px;
  padding: 6px var(--gutter) 14px;
  overflow-x: auto;
  scroll-padding-inline: var(--gutter);
  scrollbar-width: thin;
}

/* --px is one of the television's pixels. Screens share a scale, unless one would outgrow the window. */
.monitor {
  --shared-px: clamp(0.42px, (100cqw - 41px) / 2700, 0.62px);
  --px: min(var(--shared-px), (100cqw - 16px) / var(--scene));
  flex: none;
  display: grid;
  grid-template: 40px 1fr auto / minmax(0, 1fr);
  width: calc(var(--scene) * var(--px));
}

header { display: flex; align-items: center; white-space: nowrap; }

h2 {
  margin: 0 8px 0 0;
  font: 700 0.95rem / 1.5 var(--font-sans);
  color: var(--ink);
  overflow: hidden;
  text-overflow: ellipsis;
}

.size { margin-inline-end: auto; padding-top: 2px; font-size: 0.78rem; font-variant-numeric: tabular-nums; color: var(--muted-foreground); }

@media (max-width: 700px) {
  .monitor { --shared-px: 0.56px; }
}
