.box {
  position: relative;
  flex: none;
  width: calc(var(--width) * var(--px));
  height: calc(var(--lines) * 1lh);
  font-size: calc(var(--type-size) * var(--px));
  outline: 1px dashed color-mix(in srgb, var(--ink) 50%, transparent);
  outline-offset: 4px;

  /* These keep scaled-down text in proportion to the width that was measured. */
  text-rendering: geometricPrecision;
  letter-spacing: 0;
}

/* Left to itself, a line's height is rounded another way than the box's. */
.line { width: max-content; height: 1lh; white-space: pre; }

.current { background: color-mix(in srgb, var(--ink) 38%, transparent); }

.too-small {
  outline: 1px solid var(--destructive);
  background: repeating-linear-gradient(135deg, #ff6b6045 0 2px, #40101480 2px 8px);
}

/* This lies across the top of the scene, since the box may be too small for it too. */
.report {
  position: absolute;
  inset: 0 0 auto;
  display: flex;
  align-items: center;
  justify-content: center;
  gap: 6px;
  max-width: none;
  margin: 0;
  padding: 8px;
  font: 600 0.75rem / 1.2 var(--font-sans);
  color: #fff;
  background: #a3261f;
}
