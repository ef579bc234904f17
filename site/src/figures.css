.ox, .trail { pointer-events: none }

.ox-shadow { fill: #0003 }
.hide { fill: #fbf4e4; stroke: #3a2614; stroke-width: 1 }
.patch { fill: #a4562a }
.muzzle { fill: #e3a99a; stroke: #3a2614; stroke-width: .8 }
.horns { fill: #f0d48c; stroke: #3a2614; stroke-width: .8 }
.legs { stroke: #2c1c0e; stroke-width: 4 }
.timber { fill: none; stroke: #6d3f17; stroke-width: 2.6 }
.traces { fill: none; stroke: #3a2614; stroke-width: .7 }
.share { fill: #dfe6ea; stroke: #39434a; stroke-width: 1 }

/* A lifted plow is pulled in close, and its share is out of sight. */
.plow { translate: 6px; transition: translate .15s }
.plowing .plow { translate: 0 }
.ox:not(.plowing) .share { opacity: 0 }

.trail path { fill: none }
.trail .edge { stroke: #fff9; stroke-width: 5.5 }
.trail .plowed { stroke: #7a3410; stroke-width: 3 }
.trail .walked { stroke: #fff; stroke-width: 3; stroke-dasharray: 0 6.67 }
.trail .stop { fill: #7a3410; stroke: #fff; stroke-width: 1.5 }

.clod { fill: #5a3418; stroke: #e9c99a; stroke-width: 1 }
.glance { fill: #fff4; stroke: #fff; stroke-width: 3; stroke-dasharray: 4 5 }
.glance.yes { fill: #ffe16666; stroke: #ffe166; stroke-dasharray: none }
.glance.untinted { fill: none }
