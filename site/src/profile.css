.profile { flex: 1.9 1 19rem; max-width: 30rem; margin: 0; container-type: inline-size }
svg { display: block; width: 100% }
figcaption { color: var(--faint-ink); font-size: 0.72rem; line-height: 1.3; text-align: center }

/* A bent line's caption may take two rows. Every line's has room for that, so the list stays put. */
@container (width < 24rem) {
  :global(.fair) figcaption { min-height: 2lh; align-content: end }
}

.sky { fill: #e3f1f6 }
.rock { fill: #d6c9ad }
.cord { fill: none; stroke-width: 3.5; stroke-linecap: round; stroke-linejoin: round }
text { font-size: 13px; font-weight: 700; text-anchor: middle; dominant-baseline: central }
.end { fill: var(--ink) }

.other text { fill: currentColor; paint-order: stroke; stroke: #e3f1f6; stroke-width: 3 }
.other .meters { fill: #fff; stroke: none; font-size: 11px }
.other circle { fill: currentColor; stroke: #fff; stroke-width: 1.5 }
.touching circle { stroke: var(--alarm); stroke-width: 12; stroke-opacity: 0.45 }
.fall { stroke: var(--water); stroke-width: 2.5; stroke-linecap: round; stroke-dasharray: 2 6; animation: fall 0.5s linear infinite }

@keyframes fall {
  to { stroke-dashoffset: -8 }
}
