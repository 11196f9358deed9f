@import "stet/look";

@palette { color: #1f6b5a; gray: warm }

:root {
  --font-heading: "Iowan Old Style", "Palatino Linotype", Palatino, Georgia, "Liberation Serif", serif;
  --radius: 10px;
  --paper: #f8f2e4;
  --sheet: #fffcf5;
  --ink: #33291f;
  --faint-ink: #6d6050;
  --rule: #e4dac4;
  --alarm: #c0262d;
  --water: #2f7fb8;
  --sun: #f2b33d;
  --pink: #f7a8c4;
}

h1, h2, h3 { font-family: var(--font-heading); letter-spacing: 0 }

.panel {
  background: var(--sheet);
  border: 1px solid var(--rule);
  border-radius: 14px;
}

@media (prefers-reduced-motion: reduce) {
  *, ::before, ::after { animation: none !important }
}
