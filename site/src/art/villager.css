.robe { fill: var(--robe, #3d5f99) }
.collar { fill: #fbf5e0 }
.sash { fill: #c9553a }
.face { fill: #f2cfa5 }
.hair { fill: #2a2a33 }
.straw { fill: #e2bf73 }
.line { fill: none }
.faint { stroke-width: 1.5; opacity: 0.4 }
