ul { margin: 0; padding: 0; list-style: none }
li { display: grid; gap: .5rem; margin: 0; padding-block: .75rem; border-top: 1px solid var(--border); break-inside: avoid }

.priced { display: grid; grid-template-columns: minmax(0, 1fr) auto; column-gap: .75rem }
.label, .note { grid-column: 1 / -1 }
.label { color: var(--muted-foreground); font-weight: 600 }
.old { color: var(--muted-foreground) }
.old .amount { text-decoration: line-through }

dl { display: grid; grid-template-columns: 1fr auto; gap: .25rem .75rem; margin: 0; padding-top: .75rem; border-top: 2px solid var(--foreground); break-inside: avoid }
dt, dd { margin: 0; color: inherit; font-size: inherit; font-weight: 600 }
dd { text-align: end }
