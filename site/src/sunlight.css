.shadow { stroke: #1d3527; stroke-width: 7; stroke-linecap: round; opacity: 0.1 }

.dusk {
  position: absolute;
  inset: 0;
  background: linear-gradient(100deg, #ffc98a, #f5b5a0 45%, #9d94d8);
  mix-blend-mode: multiply;
  pointer-events: none;
}

.lamp { fill: #ffe95c; stroke: #ffe95c; stroke-width: 4; stroke-opacity: 0.4; stroke-linejoin: round }

.bubble { animation: pop 0.35s cubic-bezier(0.3, 1.8, 0.6, 1) }
.bubble rect { fill: #fff3cf; stroke: var(--ink); stroke-width: 1.5 }
.bubble text { fill: var(--ink); font-size: 16px; font-weight: 700; text-anchor: middle; dominant-baseline: central }
.pink rect { fill: var(--pink) }
.cross rect { fill: var(--alarm) }
.cross text { fill: #fff }

@keyframes pop {
  from { transform: scale(0) }
}

@media (width < 40rem) {
  .bubble { scale: 1.3 }
}
