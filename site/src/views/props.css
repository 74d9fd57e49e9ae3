.post { fill: none; stroke: #2c4658; stroke-width: 6 }
.board { fill: #1f3747; stroke: #4a6a7d; stroke-width: 2.5 }
.bulb { fill: #ffe9b5 }
text { text-anchor: middle; dominant-baseline: central; font-weight: 800 }
.number { fill: var(--brass); font-size: 28px }
.name { fill: #d5e3ea; font-size: 16px }
.wood { fill: #3b3f3f; stroke: #2a3033; stroke-width: 3 }
.tool { fill: none; stroke: #687c86; stroke-width: 9; stroke-linecap: round; stroke-linejoin: round }
.drum { fill: #5b4a94 }
.oil { fill: none; stroke: #8873cf; stroke-width: 9; stroke-linecap: round }
.crate { fill: #8f4a33; stroke: #9db7c2; stroke-width: 3 }
.crate.odd { fill: #2f6a68 }
.braces { fill: none; stroke: #0004; stroke-width: 8; stroke-linejoin: round }
