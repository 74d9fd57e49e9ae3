.bar { display: flex; align-items: center; gap: 0.4rem 1.6rem; padding: 0.5rem 1rem; border-bottom: 1px solid var(--line) }
p { margin: 0 }

.route { flex: 1; min-width: 11rem }
.place { font-weight: 700; white-space: nowrap }
.place span { margin-right: 0.3rem; color: var(--dim); font-weight: 400 }
.legs { display: flex; gap: 3px; max-width: 28rem; margin-top: 0.25rem }
.leg { flex: 1; height: 5px; overflow: hidden; border-radius: 3px; background: var(--line) }
.leg div { height: 100%; background: var(--enamel) }

.manifest { display: flex; gap: 1rem; margin: 0; padding: 0; list-style: none }
li { display: flex; align-items: center; gap: 0.3rem; margin: 0; color: var(--dim); font-size: 0.75rem; line-height: 1.25 }
li b { display: block; color: var(--enamel); white-space: nowrap }
li svg { width: 1.5rem }
.loose svg { filter: grayscale(1); opacity: 0.45 }
.held { color: var(--brass) }
.delivered { color: #6fe3b4 }

.clock { min-width: 4.2rem; font-size: 1.4rem; font-variant-numeric: tabular-nums; font-weight: 700; text-align: right }
.buttons { display: flex }
