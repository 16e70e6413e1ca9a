.toolbox { display: grid; grid-template-columns: 1fr 1fr; gap: 8px }

.tool {
  display: grid;
  grid-template-columns: auto 1fr;
  gap: 0 10px;
  align-content: center;
  height: auto;
  padding: 8px 12px;
  border: 1px solid var(--line);
  border-radius: 12px;
  background: var(--panel);
  text-align: start;
}

.tool:hover { border-color: var(--hue) }

.tool[aria-pressed="true"] {
  border-color: var(--hue);
  background: color-mix(in srgb, var(--hue) 18%, var(--panel));
}

.tool-mist { --hue: var(--wet) }
.tool-sun { --hue: var(--dry) }
.tool-seeds { --hue: #e79a5c }
.tool-fingers { --hue: #e9d9c0 }
.emblem { grid-row: span 2; width: 26px; height: 26px; color: var(--hue) }
strong { color: var(--ink); font-weight: 600 }
small { color: var(--faint); font-size: 0.78rem; font-weight: 400 }

@media (width < 960px) {
  .toolbox { grid-template-columns: repeat(4, 1fr); gap: 6px }
  .tool { grid-template-columns: 1fr; justify-items: center; padding: 8px 2px; text-align: center }
  .emblem { grid-row: auto }
  small { font-size: 0.7rem; white-space: normal }
}

@media (height < 500px) and (width >= 560px) {
  .toolbox { grid-template-columns: 1fr }
  .tool { grid-template-columns: 1fr; justify-items: center; padding: 2px }
  small { display: none }
}
