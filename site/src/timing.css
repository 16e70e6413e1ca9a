.timing {
  display: flex;
  flex-wrap: wrap;
  align-items: center;
  gap: 0 8px;
  min-height: 48px;
  padding: 4px 6px 4px 12px;
  border: 1px solid var(--line);
  border-radius: 12px;
  background: var(--panel);
  overflow: clip;
}

label { color: var(--ink); font-size: 0.88rem; white-space: nowrap }

/* Its size never depends on its words. */
.hour {
  contain: size;
  display: grid;
  flex: 1 0 3.5rem;
  place-content: center;
  height: 2.25rem;
  margin: 0;
  line-height: 1.15;
  text-align: center;
  white-space: nowrap;
}

strong { color: var(--dry); font: 500 1rem / 1.15 var(--font-heading); font-variant-numeric: lining-nums }
small { color: var(--faint); font-size: 0.75rem; font-variant-numeric: tabular-nums }

.segmented { margin-inline-start: auto }
.segmented button { min-width: 36px; padding-inline: 0 }
