.stretches { width: 46rem }
header { display: flex; align-items: center; justify-content: space-between }
h2 { margin: 0 }
ol { display: grid; grid-template-columns: minmax(0, 1fr); gap: 0.6rem; margin: 0.9rem 0 0; padding: 0; list-style: none }
li { margin: 0 }
.untried { display: flex; align-items: center; justify-content: space-between }
.choice { min-width: 10.5rem; margin-block: 0.15rem }
.figures { color: var(--dim) }
