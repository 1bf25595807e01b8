.order { display: grid; gap: 1.5rem; align-items: start; grid-template-columns: minmax(0, 1fr) }
@media (min-width: 56rem) { .order { grid-template-columns: minmax(0, 1fr) 20rem } }

ol { margin: 0; padding: 0; list-style: none }
aside { --gap: .625rem }

@media screen { .print-only { display: none } }
@media print { .order { display: none } }
