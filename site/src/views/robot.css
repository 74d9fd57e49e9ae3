.steel, .paint, .enamel, .screen, .beacon, .socket { stroke: var(--ink); stroke-width: 3 }
.steel { fill: #6b7784 }
.paint { fill: var(--paint) }
.enamel { fill: var(--enamel) }
.screen, .socket { fill: #10202d }
.socket.filled { fill: var(--brass) }
.upper { stroke: #6b7784; stroke-width: 42 }
.upper.edge { stroke: var(--ink); stroke-width: 48 }
.aerial { stroke: #6b7784; stroke-width: 6 }
.beacon, .heart { fill: #4a5a68 }
.face { fill: none; stroke: #6fc3ff; stroke-width: 6; stroke-linecap: round }
.eyes { stroke-width: 24 }
.head { rotate: -5deg; transform-origin: 0 -120px; transition: rotate 0.5s }
.dock { fill: #6fe3b422; stroke: #6fe3b4; stroke-width: 3; stroke-dasharray: 14 10 }
.flash { fill: #fff6c4; opacity: 0; animation: flash 0.6s ease-out }

.happy .head { rotate: 6deg }
.happy .face { stroke: #6fe3b4; stroke-width: 8 }
.happy .beacon { fill: var(--brass) }
.happy .heart { fill: #ff8fa3 }

@keyframes flash { from { opacity: 0.9; scale: 0.2 } }
