.hand { stroke-linecap: round; stroke-linejoin: round }
.flat { scale: 1.15 0.25; transition: scale 40ms }
.plate { fill: var(--enamel); stroke: var(--ink); stroke-width: 2.5 }
.shade { fill: #d3c6ab }
.sole { fill: none; stroke: var(--ink); stroke-width: 6 }
.vents { stroke: #a2977f; stroke-width: 3.5 }
.cuff { fill: var(--paint); stroke: var(--ink); stroke-width: 2.5 }
.holes { stroke: var(--ink); stroke-width: 7 }
.wire { fill: none; stroke: var(--finger); stroke-width: 3 }
.spark { stroke: #fff6c4; stroke-width: 2; opacity: 0; animation: spark 2.3s steps(1) infinite }

polyline { fill: none }
.edge { stroke: var(--ink); stroke-width: 20 }
.bone { stroke: var(--enamel); stroke-width: 15 }
.pad { stroke: var(--finger); stroke-width: 15 }
.thumb .edge { stroke-width: 23 }
.thumb :is(.bone, .pad) { stroke-width: 18 }
.hold { fill: #0b141c55; stroke: var(--finger); stroke-width: 2 }
.joint { fill: #6b7784; stroke: var(--ink); stroke-width: 2 }
.down .joint { fill: var(--finger) }
text { fill: var(--ink); font: 800 12px var(--font-sans); text-anchor: middle; dominant-baseline: central }

@keyframes spark { 0%, 8% { opacity: 1 } 4%, 12% { opacity: 0 } }
