.toolbox { display: grid; grid-template-columns: 1fr 1fr max(56px, 2.75rem); gap: 8px }

.tool, .put-back {
  display: grid;
  grid-template-columns: auto 1fr;
  gap: 0 10px;
  align-content: center;
  height: auto;
  padding: 8px 12px;
  border: 1px solid var(--line);
  border-radius: 12px;
  background: var(--panel);
  text-align: start;
}

.tool:hover, .put-back:enabled:hover { border-color: var(--hue) }

.tool[aria-pressed="true"] {
  border-color: var(--hue);
  background: color-mix(in srgb, var(--hue) 18%, var(--panel));
}

.tool-mist { --hue: var(--wet) }
.tool-sun { --hue: var(--dry) }
.tool-seeds { --hue: #e79a5c }
.tool-fingers, .put-back { --hue: #e9d9c0 }
.emblem { grid-row: span 2; width: 26px; height: 26px; color: var(--hue) }
strong { color: var(--ink); font-weight: 600 }
small { display: grid; color: var(--faint); font-size: 0.78rem; font-weight: 400; white-space: normal }
small > span { grid-area: 1 / 1 }
.unsaid { visibility: hidden }

.put-back {
  grid-area: 1 / 3 / span 2;
  grid-template-columns: 1fr;
  justify-items: center;
  padding: 2px;
  text-align: center;
  white-space: normal;
}

.put-back strong { max-width: 3em; line-height: 1.15 }

@media (width < 960px) {
  .toolbox { grid-template-columns: repeat(4, 1fr) 2.875rem; gap: 4px }
  .put-back { grid-area: auto }
  .tool { grid-template-columns: 1fr; justify-items: center; padding: 8px 2px; text-align: center }
  .emblem { grid-row: auto }
  small { font-size: 0.7rem }
}

@media (width < 19em) {
  .toolbox { grid-template-columns: repeat(3, 1fr) }
}

@media (height < 500px) and (width >= 560px) {
  .toolbox { grid-template-columns: 1fr }
  .tool { grid-template-columns: 1fr; justify-items: center; padding: 2px }
  .put-back { grid-area: auto }
  .put-back strong { max-width: none }
  small { display: none }
}
