ol { margin: 0; padding: 0; list-style: none }
li { display: flex; gap: .75rem; margin: 0; padding-block: .75rem; border-top: 1px solid var(--border); break-inside: avoid }
li > div { display: grid; flex: 1; min-width: 0 }
p { display: flex; align-items: baseline; justify-content: space-between; max-width: none; padding-top: .75rem; border-top: 2px solid var(--foreground) }
