.thread { fill: none; stroke-width: 2.5; opacity: 0.4; transition: opacity 0.25s, stroke-width 0.25s }
.underway .thread { opacity: 0.06 }
.underway .taut { opacity: 0.95; stroke-width: 4 }
