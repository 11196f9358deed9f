.pegs { display: inline-flex; gap: 0.15em }
.peg { height: 1.3em; flex: none; fill: #f1ebdd; stroke: #b9ad96; stroke-width: 1; stroke-linejoin: round }
.earned { fill: #f0ac3c; stroke: #7a4a12 }
.earned circle { fill: #dfe5ea }

.goals { display: grid; gap: 0.2rem; margin: 0; padding: 0; font-size: 0.85rem; color: var(--faint-ink) }
.goals li { display: flex; align-items: center; gap: 0.55rem; margin: 0; line-height: 1.3 }
.goals small { margin-left: auto; color: var(--primary-text); font-size: 0.7rem; white-space: nowrap }
.met { color: var(--ink) }

.verdict {
  position: absolute;
  top: 50%;
  left: 50%;
  display: grid;
  justify-items: center;
  gap: 0.2em;
  padding: 0.6em 1.1em;
  translate: -50% -50%;
  box-shadow: 0 8px 30px #24153a66;
  font-size: clamp(1rem, 3.2cqw, 2rem);
  white-space: nowrap;
  pointer-events: none;
  animation: show-and-rise 3.2s ease-in-out both;
}

.verdict h3 { margin: 0; font-size: 1em }
.verdict .peg { height: 1.9em }

/* The verdict gets out of the way, so that the washing can be seen. */
@keyframes show-and-rise {
  0% { opacity: 0; scale: 0.7 }
  10%, 80% { opacity: 1; scale: 1; top: 50%; left: 50% }
  100% { scale: 0.6; top: 9%; left: 14% }
}
