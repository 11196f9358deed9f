/* The map is as large as it can be while the strip below it still fits in the window. */
.page {
  --map-width: clamp(34rem, (100dvh - 14.5rem) / 0.7, 76rem);
  display: grid;
  grid-template-columns: minmax(0, var(--map-width)) 25rem;
  grid-template-rows: auto auto 1fr;
  grid-template-areas: "top top" "map side" "strip side";
  justify-content: center;
  min-height: 100dvh;
  background: var(--paper);
  color: var(--ink);
  gap: 0.625rem 1rem;
  padding: 0.625rem 1rem;
}

header { grid-area: top; display: flex; flex-wrap: wrap; align-items: center; gap: 0.25rem 0.6rem }
header img { width: 2rem }
h1 { margin: 0 auto 0 0; font-size: 1.55rem }

.map { grid-area: map }
.strip { grid-area: strip; display: flex; align-items: center; gap: 1rem; min-height: 9.5rem; padding: 0.4rem 1rem }
.side { grid-area: side; display: flex; flex-direction: column; gap: 0.6rem; padding: 0.9rem 1rem }
h2 { margin: 0; font-size: 1.35rem }
.story { margin: 0.15rem 0 0; color: var(--faint-ink); font-size: 0.875rem; line-height: 1.4 }

@media (width < 58rem) {
  .page {
    grid-template-columns: minmax(0, 1fr);
    grid-template-rows: none;
    grid-template-areas: "top" "map" "strip" "side";
    padding-inline: 0.5rem;
  }

  h1 { font-size: 1.15rem }
  .strip { flex-wrap: wrap; justify-content: center; gap: 0.4rem; padding: 0.6rem }
}
