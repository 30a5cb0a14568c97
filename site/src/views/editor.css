.editor { display: flex; flex-direction: column; }
.editor:has(:global(textarea:focus)) { border-color: var(--ring); }

footer, ul { display: flex; flex-wrap: wrap; gap: 4px 16px; }

footer {
  justify-content: space-between;
  padding: 10px 22px;
  border-top: 1px solid var(--border);
  font-size: 0.8rem;
}

ul { margin: 0; padding: 0; list-style: none; }
li { margin: 0; overflow-wrap: anywhere; }

.strokes { --ink: #d5d8e2; color: var(--muted-foreground); }
