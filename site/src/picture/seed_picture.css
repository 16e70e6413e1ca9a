path { stroke-linecap: round; stroke-linejoin: round }
.section { fill: none }
.back { stroke-opacity: 0.45 }
.plume { stroke: #f3ecd2; stroke-width: 0.7; opacity: 0.55 }
.barbs { stroke: #f6e3b8; stroke-width: 1 }
.husk { fill: #c9793a; stroke: #4a2410; stroke-width: 0.8 }
.sheen { fill: none; stroke: #f6c389; stroke-width: 1.5 }
.strain { fill: none; stroke: #ff8a4c; transition: opacity var(--smoothing) linear }
.rim { fill: none; stroke: #fff6dc; stroke-width: 8.8; opacity: 0.85 }
.casing { fill: none; stroke: #17130c; stroke-width: 6.4 }
