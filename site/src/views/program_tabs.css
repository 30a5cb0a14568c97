.programs { flex: 1 1 16rem; display: flex; align-items: center; gap: 8px; min-width: 0; }
.strip { min-width: 0; margin: 0; overflow-x: auto; border: 0; box-shadow: none; white-space: nowrap; }

.heading { display: flex; align-items: center; gap: 8px; padding: 10px 14px 0; }

.heading > input {
  flex: 1;
  min-width: 0;
  padding-inline: 7px;
  border-color: transparent;
  font: 700 1.05rem var(--font-sans);
  color: var(--primary-text);
  background: none;
  box-shadow: none;
}

.heading > input:hover { border-color: var(--border); }

label { margin: 0; white-space: nowrap; font-size: 0.8rem; color: var(--muted-foreground); }

@media (max-width: 1100px) {
  .programs { order: 1; flex-basis: 100%; }
}

@media (max-width: 700px) {
  .heading { padding-inline: 6px; }
}
