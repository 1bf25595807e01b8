form { display: flex; flex-flow: row wrap; gap: .5rem; align-items: start }
form > :global(.form-error) { flex-basis: 100% }
.amount-field { flex: 0 0 8rem }
.note-field { flex: 1 1 9rem }
input { width: 100% }
.input { padding-inline-start: .625rem }
