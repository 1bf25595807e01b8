.change { display: grid; gap: .5rem; grid-template-columns: repeat(auto-fit, minmax(min(13rem, 100%), 1fr)) }
.change > div { padding: .625rem .875rem; border: 1px solid var(--border); border-radius: calc(var(--radius) - 2px); background: var(--card) }
.change > .before { background: var(--muted) }
small { color: var(--muted-foreground); font-weight: 600 }
