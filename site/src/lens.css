.lens {
  container-type: inline-size;
  display: grid;
  align-content: center;
  min-height: 182px;
  padding: 8px 12px 8px 10px;
  border: 1px solid var(--line);
  border-radius: 12px;
  background: var(--panel);
  overflow: clip;
}

/* Every row has a set height, so that no words can change the lens's size and move the picture. */
.readings {
  display: grid;
  grid-template: 2.25em 2.25em 4.5em / clamp(124px, 25%, 164px) minmax(0, 1fr);
  gap: 10px 18px;
  align-items: center;
  font-size: min(1rem, 8cqi);
}

.glass {
  grid-row: span 3;
  width: 100%;
  aspect-ratio: 1;
  border: 3px solid #b98c3e;
  border-radius: 50%;
  background: #24443a;
  overflow: hidden;
}

.earth { fill: #553925 }
.rung { stroke: #d8b184; stroke-width: 0.8; opacity: 0.6 }
.nothing { grid-area: 1 / 1 / -1 / -1; font-size: 0.875em; color: var(--faint); text-align: center }

header { display: flex; align-items: center; gap: 0 14px }
header button { margin-inline: auto -8px }
h2 { margin: 0; color: var(--ink); font: 500 1.4em var(--font-heading); white-space: nowrap }
.tail { margin: 0; color: var(--faint); font-size: 0.85em; line-height: 1.2 }
.braced { color: #ffab7a }

.rhythm { margin: 0; color: var(--faint); font: italic 1.15em / 1.3 var(--font-heading); white-space: nowrap }
.wound_up, .sown { color: var(--wet) }
.unwound { color: var(--dry) }

dl { display: grid; grid-template-columns: 1.3fr 1fr 1fr; gap: 8px 18px; margin: 0 }
dl > div { display: block }
dt { margin-bottom: 6px; color: var(--faint); font-size: 0.78em }
dd { height: 38px; margin: 0; color: var(--ink); font-size: 0.85em; font-variant-numeric: tabular-nums }

.moistures { display: flex; align-items: end; gap: 3px; background: linear-gradient(var(--line) 1px, transparent 0) }
.moistures span { flex: 1; border-radius: 3px }

.track, .pips { display: flex; gap: 3px; height: 12px; margin-bottom: 6px }
.track, .pips span { border-radius: 3px; background: var(--line) }
.track span { border-radius: inherit; background: #ff8a4c; transition: width var(--smoothing) linear }
.pips span { flex: 1 }
.pips .reached { background: #8fc46f }

@container (width < 31rem) {
  .readings { grid-template: max(4.5em, 94px) 2em 4.25em / min(132px, 36%) minmax(0, 1fr); gap: 6px 12px }
  .glass { grid-row: span 2 }
  header { display: grid; grid-template-columns: minmax(0, 1fr) auto; gap: 0 }
  .tail { grid-area: 2 / 1 / auto / -1 }
  dl { grid-column: 1 / -1; gap: 6px 12px }
  dt { font-size: 0.72em }
  dd { font-size: 0.78em }
}

@container (width < 20.25rem) {
  .readings { grid-template: 5.75em 1.5em 8.25em / min(5.75em, 28%) minmax(0, 1fr) }
  .glass { grid-row: auto }
  header { grid-template-columns: minmax(0, 1fr); align-self: start }
  header button { margin-inline: -0.86em auto }
  .tail { grid-area: 3 / 1 }
  .rhythm, dl > :first-child { grid-column: 1 / -1 }
  dl { grid-template-columns: 1fr 1fr }
}
