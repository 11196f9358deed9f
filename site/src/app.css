/* The map is as large as it can be while the strip below it still fits in the window. */
.page {
  --around-map: 15.6rem;
  --map-width: clamp(36rem, (100dvh - var(--around-map)) / 0.7, 76rem);
  display: grid;
  grid-template-columns: minmax(0, var(--map-width)) 25.5rem;
  place-content: start center;
  gap: 0.625rem;
  min-height: 100dvh;
  padding: 0.625rem 1rem;
  background: var(--paper);
  color: var(--ink);
}

/* At the fair, the stall is below the map too. */
.fair { --around-map: 18.75rem }

.column { display: flex; flex-direction: column; gap: 0.625rem }

.strip {
  flex: 1;
  display: flex;
  flex-wrap: wrap;
  place-content: center;
  align-items: center;
  gap: 0.3rem 1rem;
  min-height: 10.75rem;
  padding: 0.4rem 1rem;

  /* Or the browser would scroll the page to follow whatever moves in the side view. */
  overflow-anchor: none;
}

.playing { align-content: start; padding-block: 0.6rem }
.list-panel, .loads { flex: 1; display: flex; flex-direction: column; gap: 0.4rem }
.list-panel { padding: 0.8rem 1rem 0.5rem }
.goals-panel { display: grid; gap: 0.5rem; padding: 0.7rem 1rem }
h2 { margin: 0; font-size: 1.35rem }
.story { margin: 0.15rem 0 0; color: var(--faint-ink); font-size: 0.875rem; line-height: 1.4 }

/* In one column, the story goes above the map, and the buttons before the long list. */
@media (width < 60rem) {
  .page { grid-template-columns: minmax(0, 48rem); padding-inline: 0.5rem }
  .column, .list-panel { display: contents }
  hgroup { order: -1; padding-inline: 0.25rem }
  .loads { order: 1; padding: 0.5rem 0.75rem }
}
