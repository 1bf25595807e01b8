main { display: grid; gap: 2rem 5rem; align-content: center; max-width: 68rem; min-height: 100dvh; margin-inline: auto; padding: 2rem 1.25rem }
@media (min-width: 56rem) {
  main { grid-template-columns: minmax(0, 1fr) 23rem }
  .way-in { grid-row: span 2; align-self: center }
}

.pitch { display: grid; gap: 1rem; justify-items: start }
.pitch :global(.brand) {
  display: flex; gap: .5rem; align-items: center;
  color: var(--primary-text); font: 700 1.375rem var(--font-heading); text-decoration: none;
}
h1 { margin: .5rem 0 0; font-size: clamp(2rem, 5vw, 3.25rem); line-height: 1.05 }
.pitch p { margin: 0; color: var(--muted-foreground); font-size: 1.125rem }

li { margin: 0; padding: .875rem 1.25rem }
.kept { display: flex; gap: .75rem; align-items: center }
.kept > :first-child { flex: 1 }
.kept .amount { min-width: 3.25rem; text-align: end }
.reopened { display: grid; gap: .5rem; background: var(--warning-soft); box-shadow: inset 3px 0 var(--warning-mark) }
