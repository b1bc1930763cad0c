.print { display: block; width: 100%; border: 2px solid var(--ink); border-radius: var(--radius) }

.string { fill: none; stroke-width: 1.5 }
.wood { fill: #7a5334 }
.plaster { fill: #e3d3ae }
.shoji { fill: #fbf5e0 }
.thatch { fill: #bf9c5c }
.fish { fill: #b9cfd6 }
.cucumber { fill: #58a043 }
.footprint { fill: #36594f }
.seal { fill: var(--vermilion) }
.miller { --robe: #96506e }
.child { --robe: #e29a3c }
.rings { fill: none; stroke: white; stroke-width: 3; stroke-linecap: round; opacity: 0.6 }
.writing { stroke: var(--ink); stroke-width: 7; stroke-dasharray: 16 12 4 11 24 13; stroke-linecap: round }
.eyes { fill: #f5c15d; animation: glower 3s infinite alternate }
.firework { fill: none; stroke-width: 13; stroke-dasharray: 2 12 }
.firework g { animation: burst 3s ease-out infinite }

.print-endless_bow { --pose-repeats: infinite; --pose-rest: -14deg }
.print-empty_river { --pose-rest: -30deg }
.second { --pose-delay: 0.65s }

.falling { stroke: white; stroke-linecap: round; animation: fall 6s linear infinite }
.print-endless_bow .falling { stroke: #d4502e; stroke-width: 7; stroke-dasharray: 6 40 }
.print-oath .falling { stroke: #fff8; stroke-width: 1.5; animation-duration: 0.7s }
.print-empty_river .falling { stroke-width: 6; stroke-dasharray: 0 40 }

@keyframes fall { from, to { opacity: 0 } 20%, 80% { opacity: 1 } to { translate: -30px 100px } }
@keyframes burst { from { scale: 0.1 } 60% { opacity: 1 } to { opacity: 0 } }
@keyframes glower { to { opacity: 0.2 } }
