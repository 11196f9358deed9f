.board {
  position: relative;
  container-type: inline-size;
  overflow: hidden;
  border-radius: 14px;
  user-select: none;
}

/* The washing has a layer of its own, so that its movement doesn't repaint the land. */
.air { position: absolute; inset: 0; width: 100%; will-change: transform }

/* A click is lost if what it began on goes away, as the loose rope does when the focus moves. */
.air :global(*) { pointer-events: none }

.hook, .grip {
  --size: clamp(24px, 3.9cqw, 42px);
  position: absolute;
  display: grid;
  place-items: center;
  width: var(--size);
  height: var(--size);
  min-height: 0;
  padding: 0;
  translate: -50% -50%;
  border: calc(var(--size) * 0.09) solid var(--color);
  border-radius: 50%;
  background: #fffdf7;
  box-shadow: 0 2px 4px #1d352766;
  color: var(--ink);
  font-size: calc(var(--size) * 0.45);
  font-weight: 700;
  line-height: 1;
  cursor: pointer;
  touch-action: none;
  transition: scale 0.12s;
}

.grip { border: 0; background: none; box-shadow: none; cursor: grab }
.grip:hover { background: none; box-shadow: 0 0 0 2px #fffdf7 }
.grip[aria-pressed="true"] { box-shadow: 0 0 0 3px var(--ink) }

.tied { background: var(--color); border-color: #fffdf7; color: #fff }
.hook:hover { scale: 1.12 }
.hook:focus-visible, .grip:focus-visible { outline: 3px solid var(--ink); outline-offset: 2px }
.hook[aria-pressed="true"] { scale: 1.22; box-shadow: 0 0 0 4px var(--ink) }
.open { box-shadow: 0 0 0 5px #ffe066, 0 0 16px 7px #fff3b0 }
.shut { filter: grayscale(1) contrast(0.6) brightness(1.15) }

.loose { fill: none; stroke: #fffaf0; stroke-width: 5; stroke-linecap: round; stroke-dasharray: 12 10 }
.refused { stroke: var(--alarm) }
.willing { fill: none; stroke: #ffe066; stroke-width: 26; stroke-linecap: round; opacity: 0.8 }
.in-hand { opacity: 0.8 }
.hinted { fill: none; stroke: #ffe94d; stroke-width: 14; stroke-linecap: round; stroke-dasharray: 1 22 }
