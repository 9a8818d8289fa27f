button {
  position: absolute;
  min-width: 0;
  min-height: 0;
  padding: 0;
  border: 0;
  background: none;
  translate: -50% -50%;
  transition: none;
  cursor: pointer;
  touch-action: manipulation;
}

button:focus-visible { outline: 3px solid var(--rust); outline-offset: 0; box-shadow: 0 0 0 5px var(--salt) }
.head { z-index: 1; border-radius: 50% }
.head svg { position: absolute; inset: 0; width: 100%; height: 100%; overflow: visible; pointer-events: none }
.head rect { fill: none; pointer-events: fill }

/* A slab is drawn in front of any head. */
.peg[aria-pressed="true"] { z-index: 2 }

/* A click on the hump, between the two ropes, goes to the nearer one. */
.peg::before { content: ""; position: absolute; inset: 0 }
.on-rear::before { right: -12% }
.on-front::before { left: -12% }

@media (hover: hover) {
  .peg:hover { outline: 2px dashed var(--rust); outline-offset: -2px }
  .peg[aria-pressed="false"]:hover { background: rgb(255 253 246 / 0.75) }
  .head:hover { background: radial-gradient(closest-side, rgb(255 176 58 / 0.6), transparent) }
}
