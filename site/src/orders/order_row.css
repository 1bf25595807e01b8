li { display: flex; gap: .75rem; margin: 0; padding: 1rem 1.25rem .625rem; border-bottom: 1px solid var(--border); outline: none }
li.unpriced { background: var(--warning-soft); box-shadow: inset 3px 0 var(--warning-mark) }

.body { display: grid; flex: 1; gap: .5rem; grid-template-columns: minmax(0, 1fr); min-width: 0 }
.body > p { margin: 0 }
.price-now { display: flex; flex-wrap: wrap; gap: 0 .75rem; align-items: baseline }
.buttons { display: flex; flex-wrap: wrap; margin-inline-start: -.5rem }
