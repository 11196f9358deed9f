.pegs { display: inline-flex; gap: 0.15em }
.peg { height: 1.3em; flex: none; fill: #f1ebdd; stroke: #b9ad96; stroke-width: 1; stroke-linejoin: round }
.earned { fill: #f0ac3c; stroke: #7a4a12 }
.earned circle { fill: #dfe5ea }

.goals { display: grid; gap: 0.2rem; margin: 0; padding: 0; font-size: 0.85rem; color: var(--faint-ink) }
.goals li { display: flex; align-items: center; gap: 0.55rem; margin: 0; line-height: 1.3 }
.goals small { margin-left: auto; color: var(--primary-text); font-size: 0.7rem; white-space: nowrap }
.met { color: var(--ink) }

.verdict {
  position: absolute;
  top: 1.2%;
  left: 1%;
  display: flex;
  align-items: center;
  gap: 0.5em;
  padding: 0.3em 0.7em;
  box-shadow: 0 2px 10px #24153a55;
  font-size: clamp(0.7rem, 2.1cqw, 1.4rem);
  white-space: nowrap;
  pointer-events: none;
  animation: announce 3s ease-in-out;
}

.verdict h3 { margin: 0; font-size: 1em }

/* The verdict starts in the middle, and then gets out of the way of the washing. */
@keyframes announce {
  0%, 10%, 80% { top: 50%; left: 50%; translate: -50% -50% }
  0% { opacity: 0; scale: 1 }
  10%, 80% { opacity: 1; scale: 2 }
}
