.controls { display: flex; flex-wrap: wrap; align-items: center; gap: 0.6rem; margin-top: 0.6rem }
button { border: 1px solid var(--ink); background: none; box-shadow: none; color: var(--ink); font-size: 1rem }
button:hover:enabled { background: var(--amber); color: var(--ink) }
button.primary { background: var(--ink); color: var(--paper) }
.play { width: 6.2rem }
.arrive { width: 12.5rem }

.caption { margin: 0.5rem 0 0; font-size: 1.05rem }
.caption strong { font-size: 0.85em; font-weight: 700; letter-spacing: 0.06em; text-transform: uppercase }
