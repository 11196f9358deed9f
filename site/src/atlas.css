.atlas { width: min(58rem, 94vw); max-width: none; background: var(--sheet) }
header { display: flex; align-items: center; justify-content: space-between }
h2 { margin: 0; font-size: 1.35rem }

.cards { display: grid; grid-template-columns: repeat(auto-fill, minmax(min(12rem, 45%), 1fr)); gap: 0.75rem }

.valley-card {
  display: grid;
  gap: 0;
  align-content: start;
  grid-template-columns: minmax(0, 1fr);
  padding: 0;
  overflow: hidden;
  border: 1px solid var(--rule);
  border-radius: 10px;
  background: var(--paper);
}

.valley-card :global(.name) { display: none }
.valley-card:hover { border-color: var(--ink) }
.valley-card[aria-current="true"] { box-shadow: 0 0 0 3px var(--primary) }
.caption { display: flex; flex-wrap: wrap; align-items: center; gap: 0.2rem; padding: 0.45rem 0.6rem; font-size: 0.875rem; font-weight: 600 }
.caption :global(.pegs) { margin-left: auto }
.long { flex-basis: 100% }

.wilds { display: flex; flex-direction: row; flex-wrap: wrap; align-items: center; gap: 0.5rem; max-width: none }
.wilds div { flex: 1 1 20rem }
.wilds input { width: 5rem }
.wilds button { align-self: center }
h3 { font-size: 1.1rem }
h3, p { margin: 0 }
p { color: var(--faint-ink); font-size: 0.875rem }
.chapter { margin-bottom: 0.5rem }

.explored { display: flex; flex-wrap: wrap; gap: 0.4rem }
.explored:empty { display: none }
