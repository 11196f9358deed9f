.halo, .casing, .rope { fill: none; stroke-linecap: round }
.casing { stroke: #fffaf0; stroke-width: 7.5 }
.rope { stroke-width: 4 }

.drip { color: var(--water) }
.dyed { color: #e0313b }
.bead { fill: #fff; stroke-width: 3.5 }
.drop { fill: currentColor }
.splash { fill: none; stroke: #fff; stroke-width: 2; opacity: 0; animation: splash 1.5s ease-out infinite }

.halo { stroke: #ff4438; stroke-width: 22; opacity: 0.55; animation: throb 1s ease-in-out infinite alternate }
.alarm-ring { fill: none; stroke: var(--alarm); stroke-width: 4; stroke-dasharray: 9 6 }
.circle-sign path { fill: var(--alarm); stroke: #fff; stroke-width: 2 }
.circle-sign text { fill: #fff; font-size: 20px; font-weight: 700; text-anchor: middle; dominant-baseline: central }

@keyframes splash {
  from { transform: scale(0.7); opacity: 0.9 }
  to { transform: scale(1.6); opacity: 0 }
}

@keyframes throb {
  to { opacity: 0.3 }
}

@media (width < 40rem) {
  .bead, .drop, .circle-sign > * { scale: var(--phone-scale) }
}
