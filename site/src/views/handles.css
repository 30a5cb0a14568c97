.handle { position: absolute; display: grid; place-content: center; outline: none; }
.handle::after { content: ""; border-radius: 3px; background: var(--ink); box-shadow: 0 0 0 2px #06070b; transition: scale 0.15s; }
.handle:hover::after, .handle:active::after { scale: 1.35; }
.handle:focus-visible::after { box-shadow: 0 0 0 2px #06070b, 0 0 0 4px #fff; }

.side { inset: 0 -15px 0 auto; width: 20px; cursor: ew-resize; }
.side::after { width: 5px; height: 22px; }

.bottom { inset: auto 0 -15px; height: 20px; cursor: ns-resize; }
.bottom::after { width: 22px; height: 5px; }

/* A finger that's only scrolling the row of screens shouldn't catch an edge. */
@media (pointer: coarse) {
  .side { inset-block: calc(50% - 22px); }
  .bottom { inset-inline: calc(50% - 22px); }
}
