.land { display: block; width: 100% }

.floor { fill: #6fa565 }
.cliff { fill: #27412f; opacity: 0.2 }
.level-0 { fill: #7db06b }
.level-1 { fill: #8dba72 }
.level-2 { fill: #9fc47c }
.level-3 { fill: #b3cc88 }
.level-4 { fill: #c7d197 }
.level-5 { fill: #d6d1a5 }
.level-6 { fill: #d6c9ad }
.level-7 { fill: #d8d0c4 }
.level-8 { fill: #e9e6e1 }
.level-9 { fill: #fbfcfd }

.bank, .river, .ripples, .footpath, .roof { fill: none; stroke-linecap: round; stroke-linejoin: round }
.bank { stroke: #629a5e; stroke-width: 34 }
.river { stroke: #6db3c9; stroke-width: 22 }
.ripples { stroke: #b5e0ea; stroke-width: 2; stroke-dasharray: 14 38 5 27 }

.pine { fill: #3c7a55 }
.shade { fill: #1d3527; opacity: 0.2 }

.footpath { stroke: currentColor; stroke-width: 3.5; stroke-dasharray: 0.1 7 }
.chimney { fill: #8b7f76 }
.wall { fill: #fff8ea; stroke: #5b4636; stroke-width: 1.2 }
.timber { fill: #b9834f }
.roof { stroke: currentColor; stroke-width: 8 }
.door { fill: currentColor }
.window { fill: #4d6272 }

.name {
  fill: currentColor;
  font: 700 20px var(--font-heading);
  text-anchor: middle;
  dominant-baseline: central;
  paint-order: stroke;
  stroke: #fffaf0;
  stroke-width: 0.28em;
  stroke-linejoin: round;
}

@media (width < 40rem) {
  .name { font-size: 31px }
}
