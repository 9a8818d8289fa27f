:global(.choices) { --popover-width: 22rem }

:global(.choices > [role=dialog]) {
  padding: 0.1rem 0.75rem;
  border: 1px solid var(--ink);
  background: var(--salt);
  box-shadow: 3px 3px var(--ink);
  color: var(--ink);
}

ul, p { margin: 0; padding: 0 }
li { display: grid; grid-template-columns: 1fr auto; column-gap: 0.5rem; margin: 0; padding-block: 0.5rem }
li + li { border-top: 1px solid }
strong { margin-right: 0.5rem; font-size: 0.9rem; font-weight: 700; letter-spacing: 0.06em; text-transform: uppercase }
strong, .length { white-space: nowrap }
.length { font-size: 1rem }
.summary { font-size: 0.95rem; font-style: italic; line-height: 1.25 }
.busy { padding-block: 0.5rem; border-top: 1px solid; font-size: 0.95rem }
.formats { display: flex; grid-area: 1 / 2 / 3; align-items: center; gap: 0.4rem }

.save, button { border: 1px solid var(--ink); background: none; box-shadow: none; color: var(--ink); font-size: 1rem }
li button { min-height: 2.75rem; padding-inline: 0.5rem; font-size: 0.9rem }

.progress { display: flex; align-items: center; justify-content: end; gap: 0.75rem; outline: none }
.progress p { font-size: 1rem; font-style: italic }
.progress:has(button) { padding-block: 0.4rem }

/* Here a name and its length may not fit beside the buttons, so they go above. */
@media (width < 22rem) {
  li > :first-child { grid-column: 1 / -1 }
  .formats { grid-area: 2 / 2 }
}

/* A phone that's held sideways has no room for three rows above or below the button. */
@media (height < 32rem) and (orientation: landscape) {
  :global(.choices) { --popover-width: 36rem }
  ul { display: grid; grid-template-columns: repeat(3, 1fr); gap: 0.75rem }
  li { grid-template-columns: 1fr; align-content: space-between; padding-block: 0.3rem }
  li + li { padding-left: 0.75rem; border-top: 0; border-left: 1px solid }
  .formats { grid-area: auto; margin-top: 0.2rem }
}

@media (hover: hover) {
  button:hover:enabled { background: var(--amber) }
}
