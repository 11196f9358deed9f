.wicker { fill: #f0d29a; stroke: #7a5526; stroke-width: 1.5; stroke-linejoin: round }
.rim { stroke: #a9762f; stroke-width: 5; stroke-linecap: round }
.heap { animation: bob 0.9s ease-in-out infinite alternate }
text { fill: var(--ink); font-size: 16px; font-weight: 700; text-anchor: middle; dominant-baseline: central }

@keyframes bob {
  to { transform: translateY(-4px) }
}

@media (width < 40rem) {
  .basket > * { scale: 1.25 }
  text { font-size: 18px }
}
