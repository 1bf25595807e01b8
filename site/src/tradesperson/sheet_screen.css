.sheet { display: grid; gap: 1.5rem; align-items: start }
@media (min-width: 56rem) { .sheet { grid-template-columns: minmax(0, 1fr) 20rem } }

.summary { --gap: .625rem }
.removed { display: grid; gap: .25rem; padding-inline: 1.25rem; color: var(--muted-foreground) }
.removed h2 { font: inherit; font-weight: 600 }
