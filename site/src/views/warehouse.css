svg { display: block; width: 100%; border-radius: var(--panel-radius); background: var(--panel) }
.slab { fill: #232b3b }
