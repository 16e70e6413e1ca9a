.burst { fill: none; stroke-linecap: round; animation: burst 500ms ease-out forwards }
.crumbs { stroke: #c79a66; stroke-width: 4 }
.twang { stroke: #fff3cf; stroke-width: 1.6 }
.fading { animation: fade 1.2s ease-out forwards }

text {
  fill: var(--ink);
  font: italic 17px var(--font-heading);
  text-anchor: middle;
  animation: fade 1.2s cubic-bezier(0.8, 0, 1, 1) forwards;
}

@keyframes burst {
  from { scale: 0.4 }
  to { scale: 1.5; opacity: 0 }
}

@keyframes fade { to { opacity: 0 } }

@media (prefers-reduced-motion: reduce) {
  .burst { animation-name: fade }
}
