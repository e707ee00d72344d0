svg { display: block; width: 100%; border-radius: var(--panel-radius) }
.slab { fill: #232b3b }
