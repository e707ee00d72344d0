.slab { fill: #232b3b }
.tally circle { fill: var(--alarm); stroke: var(--night); stroke-width: 2 }
.tally text { fill: var(--night); font-size: 13px; font-weight: 700; text-anchor: middle }
