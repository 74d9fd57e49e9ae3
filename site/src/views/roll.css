.roll { display: flex; gap: 0.4rem; height: var(--roll-height, 3.6rem) }
.caps { display: grid; grid-auto-rows: 1fr; align-items: center; font-size: 0.6rem; font-weight: 700; line-height: 1; text-align: right }
.caps span, .beat span { color: var(--finger) }
.paper { flex: 1; min-width: 0; overflow: auto hidden; border-radius: 4px; background: #13212d; scrollbar-width: thin }
svg { display: block; width: 100%; max-width: none; height: 100% }
.seconds { stroke: var(--line); stroke-width: 1; vector-effect: non-scaling-stroke }
.playhead { stroke: #fff; stroke-width: 2; vector-effect: non-scaling-stroke }
rect { fill: var(--finger) }
rect.grasping { fill: var(--brass) }

.gait b { margin-right: 0.3rem }
.then { color: var(--dim) }
.beat { padding: 0.05rem 0.3rem; border: 1px solid #3b5160; border-radius: 4px; font-size: 0.85em; font-weight: 700; letter-spacing: 0.08em }
