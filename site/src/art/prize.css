.prize { --lantern: #fffdf5; display: block; width: 100%; height: auto; border-radius: 50% }
.gold { --lantern: #f7b916 }
.unlit { --lantern: #a8a193; --glow: none; filter: grayscale(1); opacity: 0.35 }
.rays { fill: none; stroke: #e09a0b; stroke-width: 8; stroke-dasharray: 2 9 }
