path { stroke-linecap: round }
.sky { fill: #27506b }
.skyline { fill: #1c3b52 }
.stars { stroke: #a9d2e6; stroke-width: 2.5 }
.bars { stroke: #162b3b; stroke-width: 6 }
.sill { stroke: #1d374a; stroke-width: 9 }
.machine { fill: #10202d }
.pipe { fill: none; stroke: #10202d; stroke-width: 16 }
.lights { stroke: #3f8f83; stroke-width: 7 }
