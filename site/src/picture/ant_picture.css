.ant { fill: #b8442a; stroke: #35100a; stroke-width: 0.6 }
.limbs { fill: none; stroke: #d0613f; stroke-width: 1.1; stroke-linecap: round; stroke-linejoin: round }
.far { stroke: #7d2d1b }
.eye { fill: #1a0805; stroke: none }
