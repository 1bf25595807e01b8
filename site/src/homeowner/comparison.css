.comparison :global(tr:has(.sum)) { font-size: 1.125rem }
.comparison :global(tr:has(.sum) > *) { border-bottom: 0 }

.work { display: flex; gap: .75rem; font-weight: 600 }
.answer { display: grid; gap: .125rem; justify-items: start; text-align: start }
.answer small { color: var(--muted-foreground) }
.lowest { font-size: .75rem; font-weight: 400 }

/* On a narrow screen, the table draws each row as a card, whose cells would wrap by their contents. */
@media (width < 40rem) {
  .comparison :global(td:has(.answer)) { display: grid; flex-basis: 100%; grid-template-columns: minmax(0, 2fr) minmax(0, 3fr); gap: .75rem; align-items: baseline }
  .comparison :global(td:has(.answer)::before), .answer :global(.badge) { white-space: normal; overflow-wrap: anywhere }
}

@media (min-width: 40rem) {
  .comparison :global(:is(td, th)) { padding-block: .75rem; vertical-align: top }
  .comparison :global(thead th) { color: var(--foreground); font-weight: 600; white-space: normal }
  .work { min-width: min(22rem, 30vw); font-weight: 400 }
  .answer { justify-items: end; min-width: 9rem; max-width: 13rem; margin-inline-start: auto; text-align: end }
}
