.husk { opacity: 0.5 }
.roots, .stem, .vein { fill: none; stroke-linecap: round }
.roots { stroke: #eadfc2; stroke-width: 1.6; opacity: 0.75 }
.leaf { fill: #63a552 }
.leaf:nth-of-type(even) { fill: #4a8a48 }
.stem { stroke: #7fa556; stroke-width: 2.2 }
.beak { fill: #b4cc72 }
.spent { fill: #8f7546 }
.petal { fill: #ee8fd0 }
.vein { stroke: #a93c8e; stroke-width: 1 }
.stamens { fill: #ffe39a }
