.help { width: min(38rem, 94vw); max-width: none; background: var(--sheet) }
h2 { font-size: 1.35rem; outline: none }
ol { display: grid; gap: 0.5rem; padding-left: 1.2rem }
li { margin: 0 }
li, p { font-size: 0.9rem; line-height: 1.45 }
