.outline { fill: none; stroke: #ffd56e; stroke-width: 1.5; stroke-dasharray: 7 7; stroke-opacity: 0.55 }
.mote { fill: #fff2c4; opacity: 0; animation: drift 9s linear infinite }

@keyframes drift {
  50% { opacity: 0.7 }
  to { translate: 14px -34px }
}

.droplets {
  stroke: #e4f6ff;
  stroke-width: 1.8;
  stroke-linecap: round;
  stroke-dasharray: 0 23 0 37 1 29;
  opacity: 0.65;
  animation: spray 500ms linear infinite;
}

@keyframes spray { to { stroke-dashoffset: -90 } }

.reach { fill: none; stroke: #c8ecff; stroke-dasharray: 2 8; stroke-linecap: round; opacity: 0.45 }
.squeezed .reach { opacity: 0 }
.glass { fill: #cfeeff22; stroke: #d9f1fb; stroke-opacity: 0.7; stroke-width: 1.3 }
.water { fill: #69c8eb; opacity: 0.55 }
.brass { fill: #d6aa5a; stroke: #6c4d1c; stroke-width: 0.8 }
.trigger { fill: none; stroke: #b98c3e; stroke-width: 3.5; stroke-linecap: round }
.squeezed .trigger { translate: -6px 0 }

@media (prefers-reduced-motion: reduce) {
  .mote, .droplets { animation: none }
}
