.stage { position: relative; align-self: start; overflow: hidden; border-radius: 14px }
svg { display: block; width: 100%; height: auto }
.meadow { position: absolute; inset: 0; will-change: transform }
.meadow { touch-action: none; user-select: none; -webkit-user-select: none }
.using-mist { cursor: crosshair }
.using-sun { cursor: ew-resize }
.using-seeds { cursor: copy }
.using-fingers { cursor: grab }
.using-fingers:active { cursor: grabbing }

/* A press can bring a seed to the front, and a touch that began on it would be lost in the move. */
.seed { pointer-events: none }
.watched { fill: none; stroke: #e2b866; stroke-width: 1.2; opacity: 0.55 }

.hint {
  position: absolute;
  inset: 14px 16px auto;
  margin: 0;
  color: var(--ink);
  font: italic 1.15rem / 1.3 var(--font-heading);
  text-align: center;
  text-wrap: balance;
  text-shadow: 0 1px 6px #061312;
  pointer-events: none;
}

.not-kept {
  position: absolute;
  inset: auto 16px 28px;
  width: fit-content;
  margin: 0 auto;
  padding: 4px 12px;
  border: 1px solid var(--dry);
  border-radius: 8px;
  background: var(--panel);
  color: var(--ink);
  font-size: 0.9rem;
  text-align: center;
  pointer-events: none;
}

/* The keyboard has no cursor of its own, so it gets these sights. */
.sights { display: none; stroke: white; stroke-width: 1.5 }
.meadow:focus-visible .sights { display: inline }
.meadow { border-radius: inherit; outline: none }
.meadow:focus-visible { outline: 2px solid var(--dry); outline-offset: -2px }

.pan { position: absolute; inset: auto 16px 2px; width: calc(100% - 32px); margin: 0 }

@media (width < 700px), (height < 500px) {
  .hint { inset: 10px 12px auto; font-size: 1rem }
}
