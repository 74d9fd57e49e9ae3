polygon { fill: var(--ink) }
.light-square { fill: var(--enamel) }
.pole { stroke: #a9bcc6; stroke-width: 5; stroke-linecap: round }
.checks { stroke: var(--ink); stroke-width: 15; stroke-dasharray: 15 }
