@import "stet/look";

@palette { color: #8b93ff; gray: cool; buttons: ink }

:root {
  --font-heading: "Iowan Old Style", Charter, Georgia, "Liberation Serif", serif;
  --gutter: clamp(14px, 2.5vw, 26px);
}

/* Whatever belongs to one screen is drawn in that screen's ink. */
.ink-amber { --ink: #ffc24b; }
.ink-rose { --ink: #ff6fae; }
.ink-aqua { --ink: #45d4f0; }
.ink-lime { --ink: #a4e85c; }
.ink-violet { --ink: #b499ff; }
.ink-coral { --ink: #ff8a5c; }

.art-lighthouse { --art: url(./art/lighthouse.svg); }
.art-orbit { --art: url(./art/orbit.svg); }
.art-dunes { --art: url(./art/dunes.svg); }
.art-curtain { --art: url(./art/curtain.svg); }

/* A stroke says what a screen does with a phrase, in the text, its key and the table. */
.fate-kept { --stroke: solid; --stroke-color: var(--ink); }
.fate-shortened { --stroke: dotted; --stroke-color: var(--ink); }
.fate-dropped, .fate-unfit { --stroke: solid; --stroke-color: #ffffff14; }

.swatch::before {
  content: "";
  display: inline-block;
  width: 18px;
  margin-inline-end: 7px;
  vertical-align: middle;
  border-bottom: 3px var(--stroke) var(--stroke-color);
}

.panel { min-width: 0; border: 1px solid var(--border); border-radius: 12px; background: var(--card); }
