ul { display: grid; gap: 0.2rem; margin: 0; padding: 0; list-style: none }
figure { flex: 1 0 100%; margin: 0; font-size: 0.78rem }
figcaption { margin: 0 0 0.15rem; color: var(--faint-ink); font-size: 0.72rem }

/* A chain that's too long for one row goes on below, indented. */
li { position: relative; display: flex; flex-wrap: wrap; align-items: flex-start; row-gap: 0.2rem; margin: 0 }
.stuck { align-items: center; gap: 0.2rem 0.4rem; color: var(--alarm); font-weight: 600 }

.waiters > li { padding-left: 1.5rem }

.waiters > li::before {
  content: "→" / "";
  position: absolute;
  left: 0;
  width: 1.5rem;
  color: var(--water);
  font-size: 1rem;
  line-height: 1.55rem;
  text-align: center;
}

.waiters > li + li::before { content: "↳" / "" }
.freed > li::before { color: var(--ink) }

.chain-link {
  --badge-width: 1.3rem;
  display: flex;
  align-items: center;
  gap: 0.25rem;
  height: 1.55rem;
  padding: 0 0.5rem 0 0.3rem;
  border: 1px dashed var(--color);
  border-radius: 1rem;
  background: #e6f1f8;
  color: var(--faint-ink);
  white-space: nowrap;
  transition: background 0.4s;
}

.chain-link strong { color: var(--color) }
.state { font-weight: 400 }
.stuck .chain-link { height: auto; min-height: 1.55rem; white-space: normal }

/* The width holds still as "waiting" turns into a time. */
[data-owner] .state { min-width: 3.3rem }
.done { border-style: solid; background: #fff3cf; color: var(--ink) }
