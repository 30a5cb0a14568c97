/* In a scene, 1em is 50 of the television's pixels. */
.scene {
  position: relative;
  isolation: isolate;
  display: flex;
  flex-direction: column;
  min-height: 9.6em;
  padding: 0.8em 1.2em;
  overflow: hidden;
  border-radius: 10px;
  font-size: calc(50 * var(--px));
  color: #f4f4f6;
  background: #06070b;
  box-shadow: 0 0 0 1px #ffffff24, 0 14px 40px -22px var(--ink);
}

.art, .shelf > div { background: var(--art) right center / cover; }
.art { position: absolute; inset: 0; z-index: -1; }

.title {
  margin-bottom: 0.25em;
  font: 700 1.15em / 1.2 var(--font-heading);
  white-space: nowrap;
  overflow: hidden;
  text-overflow: ellipsis;
}

.scene-tile { padding-inline: 1em; background: linear-gradient(#161a26, #06070b); }

.scene-tile .art {
  inset: 0.8em 1em auto;
  height: 4.6em;
  border-radius: 0.25em;
  outline: 2px solid #fff;
  outline-offset: 2px;
}

.scene-tile .title {
  margin: calc(172 * var(--px)) 0.5em calc(46 * var(--px));
  font-size: 0.76em;
}

.scene-banner .art { bottom: 2.3em; background-position: right 30%; mask: linear-gradient(175deg, #000 25%, #0005 62%, #0000 88%); }
.scene-banner .title { margin-top: auto; }
.scene-details .art { mask: linear-gradient(90deg, #0003 20%, #0007 74%, #000 90%); }

.shelf { display: flex; gap: 0.3em; margin: 0.8em 0 -1.3em; opacity: 0.5; }
.shelf > div { flex: 1; height: 2.3em; border-radius: 0.2em; }

.remote { display: flex; gap: 0.7em; margin-top: auto; padding-top: 1.2em; font-size: 0.48em; font-weight: 700; }
.remote span { display: flex; align-items: center; gap: 0.4em; padding: 0.35em 1.1em; border-radius: 2em; background: #ffffff24; }
.remote span:first-child { color: #111; background: #ffffffc0; }
