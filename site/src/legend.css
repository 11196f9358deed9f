.legend {
  display: grid;
  grid-template-columns: 2.6rem 1fr;
  align-items: center;
  gap: 0.2rem 0.6rem;
  margin: auto 0 0;
  padding: 0.5rem 0 0.1rem;
  border-top: 1px solid var(--rule);
  color: var(--faint-ink);
  font-size: 0.78rem;
}

dt { display: grid; place-items: center }
dt, dd { margin: 0; color: inherit }

.sample-hook {
  display: grid;
  place-items: center;
  width: 1.4rem;
  height: 1.4rem;
  border: 2px solid #2563b0;
  border-radius: 50%;
  color: var(--ink);
  font-size: 0.65rem;
  font-weight: 700;
}

svg { width: 100%; stroke-width: 2.5; stroke-linecap: round }
.lower { stroke: #2563b0 }
.upper, circle { stroke: #cc4e14; fill: #fff }
.drop { fill: var(--water) }

.sample-bar {
  width: 100%;
  height: 0.65rem;
  border-radius: 3px;
  background:
    linear-gradient(to right, transparent 50%, #2563b0 0),
    repeating-linear-gradient(115deg, #7db8e0 0 2px, #dcedf8 2px 6px);
}
