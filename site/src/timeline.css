ul { margin: 0; padding: 0; list-style: none }
p { margin: 0 }

/* The hours share the rows' side margins, so that they line up with the bars. */
.hours { position: relative; height: 1.15rem; margin: 0 2.1rem 0 2.6rem; color: var(--faint-ink); font-size: 0.72rem }
.hours span { position: absolute; bottom: 0; translate: -50% }
.hours .sunset { left: var(--sunset); display: flex; color: #b8560f; font-size: 1rem }

.load {
  display: grid;
  grid-template-columns: 2.1rem minmax(0, 1fr) 1.6rem;
  align-items: center;
  gap: 0.5rem;
  margin: 0 -0.5rem;
  padding: 0.3rem 0.5rem;
  border-radius: 8px;
}

.watched { background: #f8f2e4 }
.load > button { width: 1.75rem; min-width: 0; height: 1.75rem; min-height: 0; color: var(--faint-ink) }
.details { display: grid; gap: 0.15rem }
.title, .notes { display: flex; flex-wrap: wrap; align-items: baseline; gap: 0 0.35rem; line-height: 1.3 }
.title strong { margin-right: auto; color: var(--color); font-size: 0.875rem }
.needs, .notes { color: var(--faint-ink); font-size: 0.76rem }
.outlook { margin-right: auto }
.bad { color: var(--alarm); font-weight: 600 }

.tag { padding: 0 0.35rem; border-radius: 4px; background: #f0e8d4; color: var(--ink); font-size: 0.7rem; white-space: nowrap }
.stain { background: #fbd3e1 }
.cross { background: var(--alarm); color: #fff }

/* It reaches into the row's padding, so that six of them still fit a laptop's screen. */
.put-back {
  height: 1.5rem;
  min-height: 0;
  margin-bottom: -0.25rem;
  padding: 0 0.35rem;
  border: 1px solid var(--color);
  border-radius: 6px;
  background: var(--sheet);
  font-size: inherit;
  white-space: nowrap;
}

.put-back:hover { background: var(--color); color: #fff }

.refusal { display: none; color: var(--alarm); font-size: 0.76rem; font-weight: 600; line-height: 1.3 }

/* In one column, the list is far below the map, and has room for a finger. */
@media (width < 60rem) {
  .put-back { height: 2rem; margin: 0.15rem 0 0 }
  .refusal { display: block }
}

.track {
  position: relative;
  height: 0.65rem;
  border-radius: 3px;
  background: linear-gradient(to right, #f5ead0 var(--sunset), #c9c3da 0);
}

.track::after { content: ""; position: absolute; inset-block: -2px; left: var(--sunset); width: 2px; background: #b8560f }

.track div { position: absolute; inset-block: 0; transition: left 0.2s, right 0.2s, width 0.2s }
.drying { border-radius: 3px; background: var(--color) }
.dripping { left: 0; background: repeating-linear-gradient(115deg, #7db8e0 0 2px, #dcedf8 2px 6px) }
.endless { background: repeating-linear-gradient(115deg, #e2706f 0 2px, #fbe3e0 2px 6px) }
.track .limit { inset-block: -2px; width: 2px; background: var(--ink) }
.track .future { right: 0; border-left: 2px solid var(--sun); background: #fffcf5aa; transition: none }
