.bottle { flex: none; width: auto; height: var(--bottle-height, 1.4rem); aspect-ratio: 20 / 44 }
.glass { fill: var(--water); stroke: #e3f8ff; stroke-width: 1.5 }
.band { fill: #fff }
.lid { fill: #3b82f6 }
.drained .glass { fill: none; stroke: #9483b3 }
.drained .lid { fill: #6d5a8c }
