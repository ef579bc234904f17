.map { display: block; width: 100%; background: #b9c98a; stroke-linecap: round; stroke-linejoin: round }
.swatch { width: 22px; border-radius: 4px }
.soil, .grain { shape-rendering: crispEdges }
.stubble .soil, .grass .soil { stroke: #6b4a2226; stroke-width: 1 }
.groove { stroke: #1d0f0559; stroke-width: 4; stroke-linecap: butt }
.crest { stroke: #ffe2b833; stroke-width: 2.5; stroke-linecap: butt }
.stalks { stroke: #8a6a2f99; stroke-width: 1.3 }
.tuft { fill: none; stroke: #4f733377; stroke-width: 1.2 }
.shadow { fill: #1d0f0547 }
.shore { fill: #c4e6f5; stroke: #c4e6f5; stroke-width: 35 }
.pool { fill: #5aa5d1; stroke: #5aa5d1; stroke-width: 31 }
.shore, .pool { opacity: .75 }
.shore, .pool, .crop-and-prints { pointer-events: none }
.hoofprints { stroke: #a3200f; stroke-width: 3.2; filter: drop-shadow(0 0 1px #fff) }
.missed { stroke: #8d3f7c; stroke-width: 3 }
.grain { fill: #e9b531; animation: ripen .5s }
.ear { fill: #ffe792; stroke: #8a5c10; stroke-width: .9; animation: ripen .5s }

@keyframes ripen { from { opacity: 0 } }
