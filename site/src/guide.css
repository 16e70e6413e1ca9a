.guide { width: min(36rem, 100% - 2rem); max-width: none }
h2, h3, b { color: var(--ink) }
h2, h3 { font-family: var(--font-heading); font-weight: 500 }
h2 { font-size: 1.7rem; outline: none }
h3 { font-size: 1.2rem }
ul { display: grid; gap: 6px; padding-inline-start: 1.1rem }
