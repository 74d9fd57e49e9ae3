.results { grid-area: results; min-width: 0; padding: 1.25rem 1.5rem; overflow-y: auto; overscroll-behavior-y: contain; border-left: 1px solid var(--line); animation: appear 0.6s }
header { display: flex; flex-wrap: wrap; align-items: center; justify-content: space-between; gap: 0.75rem }
h2 { color: var(--brass); font-size: clamp(1.3rem, 2.4vw, 1.9rem); font-weight: 900 }
hgroup p { margin: 0.15rem 0 0; color: var(--dim) }

.legend { display: flex; flex-wrap: wrap; gap: 0.2rem 1.2rem; margin: 0.9rem 0 0; color: var(--dim); font-size: 0.8rem }
.legend i { display: inline-block; width: 1.3rem; height: 0.55rem; margin-right: 0.4rem; vertical-align: middle }
.legend .pull { background: linear-gradient(90deg, var(--finger-little) 25%, var(--finger-ring) 0 50%, var(--finger-middle) 0 75%, var(--finger-index) 0) }
.legend .pinch { height: 0.28rem; background: var(--brass) }
.legend .second { border-inline: 1px solid var(--dim) }

ol { display: grid; grid-template-columns: minmax(0, 1fr); gap: 0.4rem; margin: 0.9rem 0 0; padding: 0; list-style: none }
li { margin: 0 }
h3 { min-width: 10.5rem; margin: 0; font-size: 0.95rem }
h3 span { margin-right: 0.2rem; color: var(--brass) }

@keyframes appear { from { opacity: 0; translate: 0 1rem } }
