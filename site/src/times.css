.times { margin: 0; padding: 0.25rem 0.25rem 0.3rem; font-size: 0.78rem; line-height: 1.3; text-align: center }
figcaption { margin: 0; color: var(--faint-ink); font-size: 0.72rem }
dl { display: flex; gap: 0; margin: 0 }
dl div { flex: 1; min-width: 0 }
dt, dd { margin: 0; font-size: inherit }
dt { font-weight: 700 }
.bad dd { color: var(--alarm); font-weight: 600 }

/* In two columns, the list is beside the map. */
@media (width >= 60rem) {
  .times { display: none }
}
