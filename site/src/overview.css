svg { display: block; width: 100%; height: 3rem; background: var(--paper); forced-color-adjust: none }
p { margin: 0; line-height: 1.3; font-size: 0.85rem; font-style: italic; text-align: center }
.beam { fill: var(--amber) }
.ground { opacity: 0.25 }
.mark { fill: var(--ink) }
.sounding { fill: #d35400 }

@media (width >= 46rem) {
  .overview { display: none }
}
