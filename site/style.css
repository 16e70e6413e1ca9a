@import "stet/look";

@palette { color: #f2bd5c; gray: warm }

:root {
  --font-heading: "Iowan Old Style", "Palatino Linotype", Palatino, Georgia, "Liberation Serif", serif;
  --ink: #f6e9c9;
  --faint: #b9ad94;
  --panel: #1f1c16;
  --line: #3a3428;
  --wet: rgb(105 200 235);
  --dry: rgb(255 200 95);
}

:root, body { background: #14120e }

/* The page is as wide as it can be while the picture and its controls still fit the window. */
main {
  display: grid;
  grid-template-columns: minmax(0, 1fr);
  align-content: center;
  gap: 12px;
  min-height: 100dvh;
  width: min(100%, max(960px, (100dvh - 280px) * 1000 / 460));
  margin-inline: auto;
  padding: 14px 18px;
  background: none;
}

/* At 4×, whatever swings with a seed's twist is smoothed over this long, so that it doesn't flash. */
main { --smoothing: 0s }
main.fast { --smoothing: 300ms }

.bench { display: grid; grid-template: 1fr auto / 370px minmax(0, 1fr); grid-auto-flow: column; gap: 8px }
.bench > .lens { grid-row: span 2 }

@media (width < 900px) {
  main { align-content: start; gap: 8px; padding: 8px 10px }
}

@media (width < 960px) {
  .bench { grid-template: none / minmax(0, 1fr); grid-auto-flow: row }
}

/* On a phone that's on its side, the tools stand beside the picture. */
@media (height < 500px) and (width >= 560px) {
  main {
    grid-template-columns: minmax(0, calc((100dvh - 70px) * 1000 / 460)) 6rem;
    justify-content: center;
  }

  .bench { display: contents }
  main > header, .bench > section { grid-column: 1 / -1 }
}
