.controls { display: flex; flex-wrap: wrap; align-items: center; gap: 0.6rem; margin-top: 0.6rem }
button { border: 1px solid var(--ink); background: none; box-shadow: none; color: var(--ink); font-size: 1rem }
button.primary { background: var(--ink); color: var(--paper) }
.transport { display: flex; gap: 0.6rem }
.play { width: 5.4rem; padding-inline: 0 }
.arrive { width: 10.6rem; padding-inline: 0 }

.caption { margin: 0.5rem 0 0; font-size: 1.05rem }
.caption strong { font-size: 0.85em; font-weight: 700; letter-spacing: 0.06em; text-transform: uppercase }

.settings, .edits, .sharing, label { display: flex; align-items: center }
.settings { flex: auto; flex-wrap: wrap; justify-content: end; gap: 0.4rem 0.6rem }
.settings:hover, .settings:has(:focus-visible) { opacity: 1 !important }
.edits button, .sharing > :global(button) { padding-inline: 0.25rem; border-color: transparent }
.edits button:enabled, .sharing > :global(button:enabled) { text-decoration: underline 1px; text-underline-offset: 0.25em }
label { gap: 0.3rem; font-size: 1rem; font-weight: 400 }

/* The look's own arrow needs more room than the row has. */
select {
  width: 4.25rem;
  padding-inline: 0.4rem 1rem;
  border-color: var(--ink);
  background: var(--paper) no-repeat right 0.35rem center / 0.6rem 0.3rem;
  background-image: conic-gradient(from -45deg at bottom, var(--ink) 90deg, transparent 0);
  font-size: 1rem;
}

.key { width: 3.4rem }

/* In high contrast nothing that's read may fade, and the browser draws a wider arrow of its own. */
@media (forced-colors: active) {
  .settings { opacity: 1 !important }
  select, .key { width: auto; padding-inline: 0.2rem 0 }
}

/* The slider gives up a little of its length, if that keeps the settings in one row. */
label:has(input) { flex: auto; max-width: 11.25rem }
input { flex: auto; width: 4.5rem; accent-color: var(--ink) }
.tempo { width: 3ch; font-variant-numeric: tabular-nums }

@media (hover: hover) {
  button:hover:enabled { background: var(--amber); color: var(--ink) }
}

/* The caption keeps its height as its words change, so that the buttons stay under the finger. */
@media (width < 66rem) {
  .caption { min-height: 2lh }
  .settings { justify-content: space-between }
}

@media (width < 46rem) {
  .caption { min-height: 3lh; margin-top: 0.2rem; font-size: 0.95rem; line-height: 1.3 }
  .transport, .arrive, .edits { flex: auto }
  .settings { justify-content: start }
  label:has(input) { max-width: none }
  .edits { flex-wrap: wrap; justify-content: space-between }
}

@media (width < 46rem), (height < 32rem) {
  .controls { display: contents }
  .transport { order: -1; margin-block: 0.25rem }
  .settings { flex-basis: 100%; margin-top: 0.4rem }
}
