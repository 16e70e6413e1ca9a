.vein, .pits { fill: none; stroke-linecap: round }
.vein { stroke: #f2ecdf; stroke-width: 4; opacity: 0.25 }
.pits { stroke: #2c2a27; stroke-width: 6; opacity: 0.3 }
