.head, .side, .lid, .ram, .stripes, .lamp { stroke: var(--ink); stroke-width: 2.5; stroke-linejoin: round }
.head { fill: #5f7888 }
.side { fill: #3b5160 }
.lid { fill: #7d97a6 }
.ram { fill: #a9bcc6 }
.gleam { stroke: #e6f0f4; stroke-width: 6 }
.stripes { fill: url(#hazard) }
.lamp { fill: #4fd08f }
.lamp.warning { fill: #ff4d4d }
.shadow { fill: #ff4d4d; opacity: 0 }
.shadow.warning { opacity: 0.5; transition: opacity 0.6s }
.sparks { stroke: #fff6c4; stroke-width: 4; stroke-linecap: round }
