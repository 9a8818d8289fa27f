.rope { fill: var(--paper); stroke: var(--ink); stroke-width: 1.4 }
.edge { fill: var(--ink) }
.face { fill: var(--salt) }
.glow { fill: #ff8c0a }
.face, .glow { stroke: var(--ink); stroke-width: 1.8; stroke-linejoin: round }
.veins { fill: none; stroke: var(--ink); stroke-dasharray: 11 3 2 9 5 6; opacity: 0.45 }
