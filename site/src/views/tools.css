header {
  display: flex;
  flex-wrap: wrap;
  align-items: center;
  gap: 8px;
  padding: 10px 14px;
  border-bottom: 1px solid var(--border);
}

/* It stays one line high, or the text would move while it's being selected. */
.hint {
  flex: 1 1 12.5rem;
  min-width: 0;
  height: 1lh;
  margin: 0 4px;
  overflow: hidden;
  white-space: nowrap;
  text-overflow: ellipsis;
  font-size: 0.8rem;
}

.hint:not(.warning) { color: var(--muted-foreground); }

@media (max-width: 1150px) {
  .hint { order: 1; }
}
