.photograph {
  position: relative;
  container-type: inline-size;
  overflow: clip;
  background: var(--paper);
  isolation: isolate;
  user-select: none;

  /* A high-contrast theme would take away the paper, the dots and the light. */
  forced-color-adjust: none;
}

.plate, .plate::after, .amber-ink::after, svg {
  position: absolute;
  inset: 0;
  width: 100%;
  height: 100%;
}

/* This works as a process camera did. A screen of soft dots is laid over the grays, and a harsh
   contrast then makes every point ink or paper, so the darker the gray, the larger its dots. */
.plate { overflow: clip; background: white; filter: contrast(9) }

.plate::after {
  --dot: radial-gradient(closest-side, black, #555 50%, #c4c4c4 78%, white);
  content: "";
  background: var(--dot) 0 0 / 8px 8px, var(--dot) 4px 4px / 8px 8px;
  background-blend-mode: darken;
  opacity: 0.44;
  will-change: opacity;
}

.black-ink, .amber-ink { mix-blend-mode: multiply }
.black-ink { opacity: 0.9 }

/* The amber dots fall between the black ones. */
.amber-ink .plate::after { background-position: 4px 0, 0 4px }
.amber-ink::after { content: ""; background: var(--amber); mix-blend-mode: screen }

/* A narrow plate is much quicker to print than a whole one. It moves a whole dot at a time, so that
   its dots seem to stand still, and the band slides within it to make up the difference. */
.beam {
  --left: calc(var(--x) - 9cqw);
  position: absolute;
  inset: 0 auto 0 round(down, var(--left), 8px);
  width: calc(14cqw + 8px);
}

/* The light swells the amber dots and shrinks the black ones. */
.band {
  position: absolute;
  inset: 0 auto 0 mod(var(--left), 8px);
  width: 14cqw;
  background: linear-gradient(to right, transparent, var(--core) 9cqw, transparent);
}

.amber-ink .band { --core: #3c3c3c }
.black-ink .band { --core: rgb(255 255 255 / 0.3) }

/* The landscape is slow to paint and never moves, so it's kept on a layer of its own. */
.landscape { will-change: opacity }

/* On a phone the picture stays large enough for a finger, and slides sideways. */
@media (width < 46rem) {
  .frame { flex-grow: 1; margin-inline: -0.75rem; overflow-x: auto; overscroll-behavior-x: contain }
  .photograph { width: 68rem }
}

/* A peg is 26 of the picture's 1640 units high, so this makes it just over 24 px. */
@media (width < 46rem) and (orientation: portrait) {
  .photograph { width: 1520px }
}

@media (prefers-reduced-motion: no-preference) {
  .frame { scroll-behavior: smooth }
}
