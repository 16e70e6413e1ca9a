header { display: flex; flex-wrap: wrap; align-items: center; gap: 4px 24px }

h1 {
  margin: 0 auto 0 0;
  color: var(--ink);
  font-size: clamp(1.2rem, 3.4vw, 1.9rem);
  font-weight: 500;
  letter-spacing: 0;
}

/* Its size never depends on its figures, and it has room for them to reach 9,999. */
.tally {
  container-type: inline-size;
  display: flex;
  justify-content: space-between;
  gap: 8px;
  width: 24rem;
  margin: 0;
  overflow: clip;
}

.tally div { display: flex; flex-direction: row-reverse; align-items: baseline; gap: 6px }
dt { color: var(--faint); font-size: min(0.82rem, 5.5cqi); white-space: nowrap }
dd { margin: 0; color: var(--dry); font: 1.35rem var(--font-heading); font-variant-numeric: lining-nums; white-space: nowrap }
.actions { display: flex }

@container (width < 23rem) {
  .tally div { flex-direction: column-reverse; align-items: center; gap: 0; line-height: 1.15 }
  dd { font-size: min(1.35rem, 9cqi); line-height: 1 }
}

@media (width < 900px) {
  header { column-gap: 4px }
  .tally { order: 1; width: 100% }
}

@media (height < 500px) and (width >= 560px) {
  h1 { font-size: 1.2rem }
  .tally { order: 0; flex: 1 1 15rem; max-width: 24rem; margin-inline: 8px }
}
