.overview { position: relative }
svg { display: block; width: 100%; height: 4rem }
p { position: absolute; inset: auto 0 0.2rem; margin: 0; font-size: 0.85rem; font-style: italic; text-align: center }
.beam { fill: var(--amber) }
.ground { opacity: 0.25 }
.mark { fill: var(--ink) }
.sounding { fill: #d35400 }

@media (width >= 46rem) {
  .overview { display: none }
}
