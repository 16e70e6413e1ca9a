.lens {
  display: grid;
  grid-template-columns: clamp(124px, 25%, 164px) minmax(0, 1fr);
  gap: 6px 18px;
  align-content: center;
  min-height: 182px;
  padding: 8px 16px 8px 10px;
  border: 1px solid var(--line);
  border-radius: 12px;
  background: var(--panel);
}

.glass {
  grid-row: span 3;
  align-self: center;
  width: 100%;
  aspect-ratio: 1;
  border: 3px solid #b98c3e;
  border-radius: 50%;
  background: #24443a;
  overflow: hidden;
}

.earth { fill: #553925 }
.rung { stroke: #d8b184; stroke-width: 0.8; opacity: 0.6 }
.nothing { grid-column: 1 / -1; color: var(--faint); text-align: center }

header { display: flex; align-items: center; gap: 0 14px }
header button { margin-inline: auto -8px }
h2 { margin: 0; color: var(--ink); font: 500 1.4rem var(--font-heading); white-space: nowrap }
.tail { margin: 0; color: var(--faint); font-size: 0.85rem }
.braced { color: #ffab7a }

.rhythm { margin: 0; color: var(--faint); font: italic 1.15rem / 1.3 var(--font-heading); white-space: nowrap }
.wound_up, .sown { color: var(--wet) }
.unwound { color: var(--dry) }

dl { display: grid; grid-template-columns: 1.2fr 1fr 1fr; gap: 8px 22px; margin: 0 }
dl > div { display: block }
dt { margin-bottom: 6px; color: var(--faint); font-size: 0.78rem }
dd { height: 38px; margin: 0; color: var(--ink); font-size: 0.85rem; font-variant-numeric: tabular-nums }

.moistures { display: flex; align-items: end; gap: 3px; background: linear-gradient(var(--line) 1px, transparent 0) }
.moistures span { flex: 1; border-radius: 3px }

.track, .pips { display: flex; gap: 3px; height: 12px; margin-bottom: 6px }
.track, .pips span { border-radius: 3px; background: var(--line) }
.track span { border-radius: inherit; background: #ff8a4c; transition: width var(--smoothing) linear }
.pips span { flex: 1 }
.pips .reached { background: #8fc46f }

@media (width < 700px) {
  .lens { grid-template-columns: 132px minmax(0, 1fr); gap: 6px 12px; padding: 10px 12px }
  .glass { grid-row: span 2 }
  header { flex-wrap: wrap; align-content: center }
  .tail { order: 1; width: 100% }
  dl { grid-column: 1 / -1; grid-template-columns: 1.3fr 1fr 1fr; gap: 12px }
  dt { font-size: 0.72rem }
  dd { font-size: 0.78rem }
}
