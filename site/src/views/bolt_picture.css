.shape { stroke-linejoin: round }
.brass { fill: var(--brass); stroke: var(--ink); stroke-width: 1.6 }
.lines { stroke: #94600d; stroke-width: 1.3 }
.glow { fill: var(--brass); opacity: 0.12; animation: glow 1s ease-in-out infinite alternate }

@keyframes glow { to { opacity: 0.3 } }
