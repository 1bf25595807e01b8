.lines { gap: 0 }
.lines > :global(li) { align-items: start; padding: .875rem 1rem .875rem .5rem; border: 0; border-bottom: 1px solid var(--border); border-radius: 0 }
.line { display: flex; flex: 1; flex-wrap: wrap; gap: .25rem .75rem; min-width: 0 }
.text { display: grid; flex: 1 1 14rem; gap: .25rem; min-width: 0 }
.buttons { display: flex; align-items: start; margin-inline-start: auto }
