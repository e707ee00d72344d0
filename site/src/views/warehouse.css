.slab { fill: #232b3b }
