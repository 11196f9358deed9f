.controls { display: flex; flex-wrap: wrap; gap: 0.4rem }
.controls button { flex: 1 1 auto; white-space: nowrap }

.clock { display: flex; align-items: center; gap: 0.75rem; width: 100% }
time { flex: 0 0 5.4rem; font: 700 1.25rem var(--font-heading); white-space: nowrap }

/* The slider is the sky, and its thumb is the sun. */
input {
  accent-color: #ffd84d;
  color: #ffd84d;
  flex: 1;
  min-width: 0;
  appearance: none;
  border-radius: 1rem;
  background: linear-gradient(to right, #9bd4ee, #cfe6e4 45%, #fbd58c 75%, #f19a6b 92%, #8a6ba8);
  cursor: pointer;
}

input::-webkit-slider-thumb { border: 2px solid #d98a12; background: #ffd84d; box-shadow: none }
input::-moz-range-thumb { border: 2px solid #d98a12; background: #ffd84d; box-shadow: none }
