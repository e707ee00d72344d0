text { font-size: 15px; font-weight: 700; text-anchor: middle }
.shadow { fill: #0005 }

.chime .lip { stroke: #0004 }
.chime .bell { stroke: #0007; stroke-width: 2; paint-order: stroke }
.chime .loop { fill: none; stroke: #d9dee8; stroke-width: 1.5 }
.chime text { fill: var(--night) }

.shelf .back { fill: #10151f }
.shelf .frame { fill: none; stroke: #5b6b88; stroke-width: 3.5; stroke-linejoin: round }
.shelf text { opacity: 0.6 }

.hammer .plate { fill: #1d1a16 }
.hammer text { fill: var(--brass); font-size: 11px }
.mallet path { stroke: #c9a26b; stroke-width: 3.5 }
.mallet rect { fill: #f3e6c8; stroke: #1d1a16; stroke-width: 1.5 }
.mallet circle { fill: var(--brass); stroke: #1d1a16 }

.crate .boards { fill: #4f3d2d }
.crate .seams { stroke: #3a2c20; stroke-width: 1.5 }
.crate .braces { fill: none; stroke: #6d553c; stroke-width: 6; stroke-linejoin: round }

.dock circle { fill: #7fe3ff0a; stroke: #7fe3ff55; stroke-width: 1.5; stroke-dasharray: 5 4.8 }
.dock path { fill: #7fe3ff40 }

.robot .wheel { fill: #0a0d13 }
.robot .visor { fill: #131a28 }
.robot .eyes { stroke: #8cebff; stroke-width: 4; stroke-linecap: round }
