.manuscript { position: relative; flex: 1; }

/* The two layers have to break their lines in the very same places. */
.copy, textarea {
  padding: 6px 22px 22px;
  border: 0;
  font: clamp(1.15rem, 1.7vw, 1.7rem) / calc(1.65em + var(--screens) * 5px) var(--font-heading);
  font-kerning: none;
  font-variant-ligatures: none;
  letter-spacing: 0;
  white-space: pre-wrap;
  overflow-wrap: break-word;
  text-wrap: wrap;
}

.copy { min-height: 11rem; color: #fff; }

/* This gives height to a last line that's empty. */
.copy::after { content: "\200b"; }

textarea {
  position: absolute;
  inset: 0;
  width: 100%;
  height: 100%;
  max-height: none;
  field-sizing: fixed;
  overflow: hidden;
  resize: none;
  color: transparent;
  caret-color: #fff;
  background: none;
  outline: none;
  box-shadow: none;
}

textarea::selection { color: transparent; background: #8b93ff59; }

.run {
  padding-top: 2px;
  color: #c9ccd8;
  background: rgb(255 255 255 / calc(var(--depth) * 0.055));
}

.run.current { color: #fff; background: rgb(139 147 255 / calc(0.16 + var(--depth) * 0.1)); }

.underline {
  padding-bottom: calc(var(--row) * 5px - 3px);
  border-bottom: 3px var(--stroke) var(--stroke-color);
}

@media (max-width: 700px) {
  .copy, textarea { padding-inline: 14px; }
}
