.board {
  position: relative;
  container-type: inline-size;
  overflow: hidden;
  border-radius: 14px;
  user-select: none;
}

/* The washing has a layer of its own, so that its movement doesn't repaint the land. */
.air { position: absolute; inset: 0; width: 100%; will-change: transform }

.hook {
  --size: clamp(24px, 3.9cqw, 42px);
  position: absolute;
  display: grid;
  place-items: center;
  width: var(--size);
  height: var(--size);
  min-height: 0;
  padding: 0;
  translate: -50% -50%;
  border: calc(var(--size) * 0.09) solid var(--color);
  border-radius: 50%;
  background: #fffdf7;
  box-shadow: 0 2px 4px #1d352766;
  color: var(--ink);
  font-size: calc(var(--size) * 0.45);
  font-weight: 700;
  line-height: 1;
  cursor: pointer;
  touch-action: none;
  transition: scale 0.12s, opacity 0.12s;
}

.tied { background: var(--color); border-color: #fffdf7; color: #fff }
