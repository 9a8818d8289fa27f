header {
  display: flex;
  flex-wrap: wrap;
  align-items: center;
  justify-content: space-between;
  gap: 0.4rem 2rem;
  margin-bottom: 0.6rem;
}

.folio {
  display: flex;
  justify-content: space-between;
  width: 100%;
  margin: 0;
  padding-bottom: 0.2rem;
  border-bottom: 4px double;
  font-size: 0.72rem;
  letter-spacing: 0.16em;
  text-transform: uppercase;
}

h1 { margin: 0; font-size: clamp(2.2rem, 5.4vw, 5rem); font-weight: 700; line-height: 1.05; letter-spacing: -0.025em }
.deck { max-width: 21rem; margin: 0; font-size: 1.2rem; font-style: italic; line-height: 1.25 }

article { display: grid; grid-template-columns: repeat(4, 1fr); gap: 1.25rem 1.75rem; margin-top: 1rem }
section { padding-top: 0.45rem; border-top: 1px solid }
h2 { margin: 0 0 0.15rem; font-size: 1.1rem; font-weight: 700 }
section p { margin: 0; font-size: 0.97rem; line-height: 1.35 }

@media (width < 66rem) {
  article { grid-template-columns: 1fr 1fr }
}

@media (width < 46rem) {
  article { grid-template-columns: 1fr }
  .deck { max-width: none; font-size: 1rem }
}

@media (width < 46rem), (height < 32rem) {
  header { display: contents }
  h1 { flex: auto; order: -2; padding-top: 0.25rem }
  .folio, .deck, article { order: 1 }

  /* Or the browser would hold these still, and move the controls, as a line comes and goes between. */
  .folio, .deck { overflow-anchor: none }
  .folio { margin-block: 1rem 0.5rem }
  .deck { max-width: none }
}

@media (height < 32rem) {
  h1 { font-size: clamp(1.5rem, 4.6vw, 2.3rem) }
}
