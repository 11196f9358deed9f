header { order: -2; grid-column: 1 / -1; display: flex; flex-wrap: wrap; align-items: center; gap: 0.25rem 0.6rem }
img { width: 2rem }
h1 { margin: 0 auto 0 0; font-size: 1.55rem }
nav { display: flex; flex-wrap: wrap; gap: 0.25rem }
.alert { margin: 0; padding: 0.25rem 0.75rem }

@media (width < 66rem) {
  .alert { order: 1; flex: 1 0 100% }
}

@media (width < 40rem) {
  h1 { font-size: 1.25rem }
  nav { flex: 1 0 100%; justify-content: space-between; gap: 0 }
}

/* Six buttons for a finger only fit in one row if the words go below their icons. */
@media (width < 23.4rem) and (pointer: coarse) {
  nav button:not(.icon) { flex: 1; flex-direction: column; gap: 0; padding-inline: 0; font-size: 0.78rem; line-height: 1.2 }
}
