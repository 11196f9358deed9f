.advice { flex: 1 1 12rem; margin: 0; font-size: 1rem; line-height: 1.4 }
.advice:only-child { text-align: center }
.warning { color: var(--alarm); font-weight: 600 }
