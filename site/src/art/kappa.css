.kappa { --skin: #86b566 }
.mood-cross { --skin: #7ba06a }
.mood-bitter { --skin: #66907c }
.mood-warm, .mood-grateful { --skin: #95c46a }
.kappa.dry { --skin: #bcc0a0 }

.skin { fill: var(--skin) }
.lid { fill: var(--skin); stroke: none }
.hair { fill: #23483c }
.shell { fill: #5d6a38 }
.shell-rim { fill: #a59a55 }
.belly { fill: #eadf9f }
.beak { fill: #f0bd4c }
.mouth { fill: #a53c2e; stroke: none }
.dish, .eye { fill: #fbf5e0 }
.mood-bitter .eye { fill: #f5c15d }
.pupil { fill: var(--ink); stroke: none }
.sparkle { fill: white; stroke: none }
.blush { fill: #ee8f76; stroke: none }
.pool, .tear { fill: #4db0e0; stroke: #1c6690; stroke-width: 1.5 }
.glint { stroke: white }
.line { fill: none }
.bold { stroke-width: 4 }
.faint { stroke-width: 1.5; opacity: 0.45 }

.dry .upper {
  rotate: -38deg;
  animation: slump 1.4s ease-in-out;
}

@keyframes slump {
  from { rotate: 0deg }
  40%, 60% { rotate: -62deg }
}
