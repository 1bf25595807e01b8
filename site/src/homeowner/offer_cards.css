.offers { display: grid; gap: 1rem; grid-template-columns: repeat(auto-fill, minmax(min(17.5rem, 100%), 1fr)); margin-block: 0 1.5rem; padding: 0; list-style: none }
li { display: flex; flex-direction: column; gap: .5rem; margin: 0 }
li.accepted { border-color: var(--success-mark); box-shadow: 0 0 0 1px var(--success-mark) }

.business { display: flex; gap: .75rem; align-items: center }
h2 { margin: 0; font: inherit; font-size: 1rem; font-weight: 600; line-height: 1.25 }
.figure { display: flex; flex-wrap: wrap; gap: .5rem; align-items: center; margin-block: .5rem .25rem }
.figure > .total { margin-inline-end: auto }
.about { flex: 1; font-size: .875rem }
footer { display: flex; gap: .5rem; align-items: center; justify-content: space-between; margin-top: .25rem }
