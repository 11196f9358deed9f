.stall { display: flex; align-items: center; gap: 0.4rem; height: 2.75rem; margin-top: 0.4rem; padding: 0 0.3rem 0 0.75rem; user-select: none }
.stall-label { color: var(--faint-ink); font-size: 0.8rem; line-height: 1.1 }
button { flex: none; height: 2.2rem; min-height: 0; padding: 0 0.6rem; white-space: nowrap }

.free { gap: 0.2rem; padding-left: 0.3rem; cursor: grab; touch-action: none }
.free[aria-pressed="true"], .aimed { box-shadow: 0 0 0 2px var(--ink) }
.take-off { flex: 1 0 auto; border-style: dashed }
