header { display: flex; flex-wrap: wrap; align-items: center; gap: 4px 24px }

h1 {
  margin: 0 auto 0 0;
  color: var(--ink);
  font-size: clamp(1.2rem, 3.4vw, 1.9rem);
  font-weight: 500;
  letter-spacing: 0;
}

.tally { display: flex; gap: 20px; margin: 0 }
.tally div { display: flex; flex-direction: row-reverse; align-items: baseline; gap: 6px }
dt { color: var(--faint); font-size: 0.82rem; white-space: nowrap }
dd { margin: 0; color: var(--dry); font: 1.35rem var(--font-heading); font-variant-numeric: lining-nums }
.actions { display: flex }

@media (width < 900px) {
  header { column-gap: 4px }
  .tally { order: 1; justify-content: space-between; gap: 8px; width: 100% }
}

@media (height < 500px) and (width >= 560px) {
  h1 { font-size: 1.2rem }
  .tally { order: 0; width: auto }
}
