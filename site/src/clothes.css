.piece {
  --cloth: #fff;
  --trim: #b9c6d2;
  animation: sway 2.4s ease-in-out calc(var(--order) * -0.37s) infinite alternate;
}

.socks, .long_johns { --cloth: #e0313b; --trim: #ffd9d4 }
.overalls { --cloth: #4877c0; --trim: #f3d27a }
.towels { --cloth: #ffd45e; --trim: #2a8fa0 }
.quilts { --cloth: #9b84d6; --trim: #fdf0cf }
.pink { --cloth: var(--pink); --trim: #d9668f }

/* Wet cloth is a little darker, and hangs heavily. Once it's dry, the wind fills it. */
.cloth {
  fill: color-mix(in srgb, var(--cloth) 92%, #35607f);
  stroke: #2c3a47;
  stroke-opacity: 0.6;
  stroke-width: 1.2;
  stroke-linejoin: round;
  transition: fill 0.8s;
}

.trim { fill: none; stroke: var(--trim); stroke-width: 1.6; stroke-linecap: round }
.dry { animation-name: billow; animation-duration: 0.9s }
.dry .cloth { fill: var(--cloth) }
.dry.sheets .cloth { animation: fill-out 0.7s ease-in-out calc(var(--order) * -0.3s) infinite alternate }

.still { width: var(--badge-width, 2.1rem); flex: none }
.still .piece, .still .dry.sheets .cloth { animation: none }

@keyframes sway {
  from { transform: skewX(-3deg) }
  to { transform: skewX(6deg) scaleY(0.97) }
}

@keyframes billow {
  from { transform: skewX(-4deg) scaleY(1.08) }
  to { transform: skewX(22deg) scaleY(0.86) }
}

@keyframes fill-out {
  to { d: path("M -23 0 L 23 0 Q 33 20 21 36 Q 11 33 0 40 Q -12 47 -22 35 Q -28 19 -23 0 Z") }
}
