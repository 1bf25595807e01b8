li { display: flex; gap: .75rem; padding: 1rem 1.25rem; outline: none }
li:not(:first-child) { border-top: 1px solid var(--border) }
li.current .line-number { background: var(--success-soft); color: var(--success) }
li.outdated { background: var(--warning-soft); box-shadow: inset 3px 0 var(--warning-mark) }
li.outdated .line-number { background: var(--card); color: var(--warning) }

.body { display: grid; flex: 1; gap: .5rem; align-content: start; min-width: 0 }
.note { margin-top: -.375rem }
.answer { display: grid; justify-items: end; align-content: start }
.answer button { font-size: .8125rem }
