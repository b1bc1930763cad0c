.sky-sunset {
  --zenith: #5b6fa0; --horizon: #f7c283; --orb: #e2583a; --stars: 0;
  --far: #8d7f9f; --near: #4f6a72; --shallows: #d9b391; --depths: #2d628a; --bank: #4e6b45;
}

.sky-twilight {
  --zenith: #38396f; --horizon: #e2989b; --orb: #fbe9c4; --stars: 0.5;
  --far: #6d5f92; --near: #3e5068; --shallows: #a487ab; --depths: #28467a; --bank: #3f5c48;
}

.sky-storm {
  --zenith: #25384a; --horizon: #a9b692; --orb: #e9dc9a; --stars: 0;
  --far: #56707a; --near: #34504f; --shallows: #7b9c92; --depths: #1d4353; --bank: #3a5540;
}

.sky-moonlight {
  --zenith: #131c42; --horizon: #4a74a8; --orb: #fdf4d2; --stars: 0.9;
  --far: #324c7e; --near: #223a58; --shallows: #4f7fb0; --depths: #17305c; --bank: #2f4e48;
}

.sky-dawn {
  --zenith: #8dbbd6; --horizon: #fde6bd; --orb: #ee7b4e; --stars: 0;
  --far: #a3aec6; --near: #6f9a86; --shallows: #cfe0d6; --depths: #4d93b5; --bank: #719557;
}

.sky-winter {
  --zenith: #4f5866; --horizon: #b9bcbb; --orb: #d9dad4; --stars: 0;
  --far: #8a9199; --near: #646e74; --shallows: #939fa6; --depths: #3c4b59; --bank: #6e7064;
}

.sky-spring {
  --zenith: #4d5a9c; --horizon: #f6cdd0; --orb: #fff3d6; --stars: 0.4;
  --far: #9a95bd; --near: #6c9a7c; --shallows: #c3c5dc; --depths: #3a6f9f; --bank: #77a258;
}

.zenith { stop-color: var(--zenith) }
.horizon { stop-color: var(--horizon) }
.shallows { stop-color: var(--shallows) }
.depths { stop-color: var(--depths) }
.star { fill: white; opacity: var(--stars) }
.orb { fill: var(--orb) }
.halo { fill: var(--orb); opacity: 0.16 }
.mist { stroke: #fff4de; stroke-width: 13; stroke-linecap: round; opacity: 0.22 }
.far-hills { fill: var(--far) }
.near-hills { fill: var(--near) }
.bank { fill: var(--bank); stroke: var(--ink); stroke-width: 2 }

.paddies { fill: #94805a; transition: fill 2s }
.paddies.watered { fill: #5f9a58 }
.furrows { stroke: var(--ink); stroke-width: 4; stroke-dasharray: 1.5 11; opacity: 0.35 }
.house { transition: rotate 1s }
.crooked { rotate: -7deg }
.wall { fill: #b9a888 }
.roof { fill: #33303a }
.window { fill: #ffd777 }
.wheel { fill: none; stroke: #33303a; stroke-width: 2.2 }
.turning { animation: turn 7s linear infinite }

.ripple, .wake { fill: none; stroke: white; stroke-width: 1.6; stroke-linecap: round; opacity: 0.3 }
.ripple { animation: drift 7s ease-in-out infinite alternate }
.rock { fill: #7d8590 }
.reeds, .bough, .frond { fill: none; stroke: #1d3330; stroke-linecap: round }
.reeds { stroke-width: 2.5; animation: sway 4s ease-in-out infinite alternate }
.cattail { stroke: #5a3b28; stroke-width: 7 }
.bough { stroke-width: 9 }
.frond { stroke: #274a3c; stroke-width: 5; stroke-dasharray: 7 7; animation: sway 5s ease-in-out infinite alternate }

.trunk { stroke: #4a3a3c; stroke-width: 4 }
.blossom { fill: #fbd3df; stroke: #dd8fab; stroke-width: 1 }
.stamen { fill: #c8466f }
.petal { fill: #fde3ea; animation: flutter 8s linear infinite }

.paper { fill: var(--lantern, #ffd98a) }
.ribs { stroke: #c9553a; stroke-width: 1.5 }
.glow { fill: var(--glow, #ffd777); opacity: 0.16 }
.firefly { fill: #f4ffa8; stroke: #f4ffa844; stroke-width: 7; animation: wander 8s ease-in-out infinite }

@keyframes turn { to { rotate: 360deg } }
@keyframes drift { to { translate: 34px 0 } }
@keyframes sway { to { transform: skewX(4deg) } }

@keyframes flutter {
  from, to { opacity: 0 }
  20%, 80% { opacity: 1 }
  to { translate: 70px 80px }
}

@keyframes wander {
  from, to { opacity: 0 }
  30%, 60% { opacity: 1 }
  to { translate: 30px -36px }
}
