.caption { display: flex; flex-wrap: wrap; align-items: center; gap: 0 0.5rem; margin-bottom: 0.1rem; font-size: 0.9rem }
p { margin: 0 }
.figures { margin-left: auto; color: var(--dim); font-variant-numeric: tabular-nums }
.figures b { color: var(--brass); font-size: 1.1rem }
