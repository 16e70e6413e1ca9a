.sky, .sky > *, .darkness > svg { position: absolute; inset: 0; width: 100%; height: 100% }
.sky { visibility: hidden; opacity: 0; transition: opacity 1s, visibility 1s; pointer-events: none }
.sky.on { visibility: visible; opacity: 1 }
.sky > * { will-change: opacity }

.darkness { background: #070b1f66 }
.twilight { background: linear-gradient(#4a2f6640, #c9603c4d 62%, #c9603c00 74%) }

.stars { fill: #dfe8ff; opacity: 0.45 }
.sun .disc { fill: #ffe9a8 }
.moon .disc { fill: #dfe6f5 }

.dew { opacity: 0.6; stroke-linecap: round }
.on .dew { animation: glisten 6s ease-in-out infinite }
.drops { stroke: #e4f6ff; stroke-width: 2.6 }
.shine { stroke: #9fdcff; stroke-width: 7; opacity: 0.2 }

@keyframes glisten {
  from, to { opacity: 0.25 }
  50% { opacity: 0.95 }
}

@media (prefers-reduced-motion: reduce) {
  .on .dew { animation: none }
}
