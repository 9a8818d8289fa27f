footer, footer :global(dl), footer :global(dl > div) { display: flex; flex-wrap: wrap; align-items: center; gap: 0.4rem }
footer { order: 2; justify-content: space-between; margin-top: 1.25rem; padding-top: 0.5rem; border-top: 4px double; font-size: 0.9rem }
footer :global(dl > *) { padding: 0; border: 0 }
footer :global(dt) { margin-left: 1rem }
p { margin: 0; font-style: italic }
