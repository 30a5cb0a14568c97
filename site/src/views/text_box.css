.box {
  position: relative;
  flex: none;
  width: calc(var(--width) * var(--px));
  height: calc(var(--lines) * 1lh);
  font-size: calc(var(--type-size) * var(--px));
  outline: 1px dashed color-mix(in srgb, var(--ink) 50%, transparent);
  outline-offset: 4px;

  /* These keep scaled-down text in proportion to the width that was measured. */
  text-rendering: geometricPrecision;
  letter-spacing: 0;
}

.line { width: max-content; white-space: pre; }

.current { background: color-mix(in srgb, var(--ink) 38%, transparent); }

.too-small { outline: 1px solid var(--destructive); background: #40101499; }

.report {
  position: absolute;
  inset: 0;
  display: grid;
  place-content: center;
  min-width: 11rem;
  margin: 0;
  font: 600 0.75rem / 1.2 var(--font-sans);
  color: #ffb9b3;
}
