.top { fill: #58717f; stroke: #58717f; stroke-width: 0.6 }
.top.wall { fill: #3b5160; stroke: #3b5160 }
.top.oil { fill: #3a2f5c; stroke: #8873cf }
.top.oil.wall { fill: #17122b }
.top.belt { fill: #232a33 }
.top.rollers { fill: #2f4d4c }
.front { fill: url(#panels); stroke: #9db7c2; stroke-width: 3; stroke-linejoin: round }
.panel { fill: #16242f }
.seam { stroke: #0e1922; stroke-width: 3 }
.rivets { stroke: #2a3d4b; stroke-width: 6; stroke-linecap: round }
.slats { fill: none; stroke: #7d909c; stroke-width: 3 }
.wheel { fill: #334756; stroke: #7d909c; stroke-width: 2.5 }
