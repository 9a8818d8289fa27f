p { margin: 0.5rem 0 0.3rem }
ul { display: grid; grid-template-columns: repeat(auto-fill, minmax(min(23rem, 100%), 1fr)); gap: 0.5rem 1.75rem; margin: 0; padding: 0 }
li { display: flex; align-items: center; gap: 0.4rem; margin: 0 }
a, button { color: var(--ink); text-decoration: underline 1px; text-underline-offset: 0.25em }
a { display: flex; align-items: center; gap: 0.6rem }
rect { fill: var(--ink) }
button { flex: none; padding: 0.5rem 0.4rem; font-size: 0.9rem; font-style: italic }
.waiting { visibility: hidden }

svg {
  flex: none;
  width: 8.5rem;
  height: 3rem;
  border: 1px solid;
  background: radial-gradient(rgb(33 28 23 / 0.2) 0.7px, var(--salt) 1.1px) 0 0 / 4px 4px var(--paper);
  forced-color-adjust: none;
}

@media (hover: hover) {
  button:hover { background: var(--amber) }
}
