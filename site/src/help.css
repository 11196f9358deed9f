h2 { margin: 0; outline: none }
ol { display: grid; gap: 0.5rem; margin: 0; padding-left: 1.2rem }
li, p { margin: 0; font-size: 0.9rem; line-height: 1.45 }
