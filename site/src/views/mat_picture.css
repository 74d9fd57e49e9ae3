polygon, rect { fill: #2fa86c; stroke: #c9f7de; stroke-width: 3; stroke-linejoin: round }
rect { fill: #4fd08f }
text { fill: var(--ink); font-size: 26px; font-weight: 800; text-anchor: middle; dominant-baseline: central }
