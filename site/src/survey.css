header { display: flex; align-items: center; justify-content: space-between; gap: 8px }
header label { display: flex; align-items: center; gap: 6px; font-size: .8rem; font-weight: 400 }
.square-note { font-weight: 600 }
.soil-total { margin-top: -6px; color: var(--muted-foreground); font-size: .8rem }

.cut-line { stroke: #fff9; stroke-width: 1; stroke-dasharray: 3 5; pointer-events: none }
.peg rect { fill: #0000 }
.peg.chosen rect { stroke: #fffc; stroke-width: 1.5 }
.peg text {
  fill: #fff; stroke: #2b1a0c; stroke-width: 3; paint-order: stroke;
  font-size: 12px; font-weight: 700;
}

.section { width: 100%; max-width: 480px; justify-self: center; border-radius: 8px; background: linear-gradient(#cfe6f2, #f3f1dc) }
.section rect { shape-rendering: crispEdges }
.rock { fill: #625e58 }
.earth { fill: #87572f }
.chosen .earth { fill: #ad743f }
.water { fill: #5aa5d1 }
.bush { fill: #3f6835 }
.top { stroke-width: 3 }
.top.grass { stroke: #7fa843 }
.top.stubble { stroke: #d9bf88 }
.top.furrow { stroke: #3d2410; stroke-dasharray: 4 2 }
.stalk { fill: #f2c53d; stroke: #8a5c10; stroke-width: .8 }
.depth { fill: #fff; font-size: 11px; text-anchor: middle }
.compass { fill: #4c6572; font-size: 10px }
