.comparison { --row-background: var(--card); border: 1px solid var(--border); border-radius: var(--radius); background: var(--card) }
.comparison :global(:is(td, th)) { padding-block: .75rem; vertical-align: top }
.comparison :global(thead th) { white-space: normal }
.comparison :global(tr:has(.sum)) { --row-background: var(--muted); font-size: 1.0625rem }

.work { display: flex; gap: .75rem; min-width: 14rem; font-weight: 400 }
.answer { display: grid; gap: .125rem; justify-items: end; min-width: 8rem; max-width: 13rem; margin-inline-start: auto; text-align: end }
.answer small { color: var(--muted-foreground) }
.lowest { font-size: .75rem; font-weight: 400 }
