.casing { stroke: #fffaf0; stroke-width: 6 }
.string { stroke: currentColor; stroke-width: 3 }
.knot { fill: currentColor; stroke: #fffaf0; stroke-width: 2 }

.skin, .rock { stroke: #fffaf0; stroke-width: 4; stroke-linejoin: round; paint-order: stroke }
.skin { fill: #e6399b }
.rock { fill: #565b63 }
.shine, .binding { fill: none; stroke-width: 2.5; stroke-linecap: round }
.shine { stroke: #ffd3ec }
.binding { stroke: #e3c58f }

/* On a line, it has that line's color around it, in case drips hide its string. */
.trinket .skin, .trinket .rock { stroke: currentColor; stroke-width: 6 }

.badge-picture { width: 1.7em; height: 1.7em; flex: none }

@media (width < 40rem) {
  .on-map { scale: var(--phone-scale) }
}
