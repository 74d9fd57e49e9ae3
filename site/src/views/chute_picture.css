.mouth { fill: #070d12; stroke: var(--brass); stroke-width: 4; stroke-linejoin: round }
.bars { stroke: #3b5160; stroke-width: 3 }
.glass { fill: #9fdcff1f; stroke: #9fdcff66; stroke-width: 2 }
.collar { fill: #d9a032; stroke: var(--ink); stroke-width: 2.5; stroke-linejoin: round }
text { fill: var(--ink); font-size: 17px; font-weight: 800; text-anchor: middle; dominant-baseline: central }
.rising { translate: 0 -1000px; animation: rise 1.8s cubic-bezier(0.6, 0.1, 1, 0.6) }

@keyframes rise { from { translate: 0 -20px } }
