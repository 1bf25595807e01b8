.change { display: grid; gap: .5rem; grid-template-columns: repeat(auto-fit, minmax(min(13rem, 100%), 1fr)) }
.change > div { padding: .625rem .875rem; border: 1px solid var(--border); border-radius: calc(var(--radius) - 2px); background: var(--card) }
.change > .before { background: var(--muted) }
small { color: var(--muted-foreground); font-weight: 600 }

/* The diff is made for long documents. A line needs no toolbar, and its old words have to stay legible. */
.change :global(.prose-toolbar) { display: none }
.change :global(:is(.prose-section, .prose-row)) { margin: 0; padding: 0; background: none }
.change :global(del) { text-decoration-thickness: 1px; text-decoration-color: color-mix(in srgb, currentColor 35%, transparent) }
