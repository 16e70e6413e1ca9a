.far-grass { fill: #4d7a55; opacity: 0.33 }
.near-grass { fill: #132d27; opacity: 0.6 }
.glints { fill: #d9eab0; opacity: 0.06 }
.dark-grit { fill: #1b110a; opacity: 0.3 }
.pale-grit { fill: #d8b184; opacity: 0.22 }
.buried-stones { fill: #5c4a3d; opacity: 0.45 }

.crust, .crumbs { fill: none; stroke-linecap: round }
.crust { stroke: #7d5838; stroke-width: 8; translate: 0 4px }
.crumbs { stroke: #96704a; stroke-width: 4; stroke-dasharray: 0 9 1 14 0 6 2 19; translate: 0 1px }

.nest path { fill: none; stroke: #170e09; stroke-width: 16; stroke-linecap: round; stroke-linejoin: round }
.nest ellipse { fill: #170e09 }
