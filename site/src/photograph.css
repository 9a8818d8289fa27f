.photograph { position: relative; background: var(--paper); isolation: isolate; user-select: none }
.plate, .plate::after, svg { position: absolute; inset: 0; width: 100%; height: 100% }

/* This works as a process camera did. A screen of soft dots is laid over the grays, and a harsh
   contrast then makes every point ink or paper, so the darker the gray, the larger its dots. */
.plate { background: white; filter: contrast(9) contrast(0.86) brightness(1.08) sepia(0.25); mix-blend-mode: multiply }

.plate::after {
  --pitch: 8px;
  --dot: radial-gradient(closest-side, black, #555 50%, #c4c4c4 78%, white);
  content: "";
  background: var(--dot), var(--dot);
  background-size: var(--pitch) var(--pitch);
  background-position: 0 0, calc(var(--pitch) / 2) calc(var(--pitch) / 2);
  background-blend-mode: darken;
  opacity: 0.44;
  will-change: opacity;
}

/* The landscape is slow to paint and never moves, so it's kept on a layer of its own. */
.landscape { will-change: opacity }
