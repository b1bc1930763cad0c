.boat { --pose-delay: 0.8s; animation: drift-in 1.2s ease-out }
.boat-ferryman { --robe: #8a7a5a }
.boat-child { --robe: #e29a3c }
.boat-child .passenger { scale: 0.75 }
.boat-monk { --robe: #e9e2d0 }
.hull { fill: #7a5334 }

@keyframes drift-in { from { translate: -260px 0; opacity: 0 } }
