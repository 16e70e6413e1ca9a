.timing {
  display: flex;
  align-items: center;
  gap: 8px;
  height: 48px;
  padding: 0 6px 0 12px;
  border: 1px solid var(--line);
  border-radius: 12px;
  background: var(--panel);
}

label { color: var(--ink); font-size: 0.88rem; white-space: nowrap }

.hour { display: grid; flex: 1; margin: 0; line-height: 1.15; text-align: center; white-space: nowrap }
strong { color: var(--dry); font: 500 1rem / 1.15 var(--font-heading); font-variant-numeric: lining-nums }
small { color: var(--faint); font-size: 0.75rem; font-variant-numeric: tabular-nums }

.segmented button { min-width: 36px; padding-inline: 0 }
