.conversation { --gap: .75rem }
h2 { margin: 0; font-size: 1rem }
ol { display: grid; gap: .625rem; max-height: 20rem; margin: 0; padding: 0; overflow-y: auto; list-style: none }
li { display: grid; gap: .125rem; justify-items: start; margin: 0 }
li p { max-width: 90%; margin: 0; padding: .4375rem .75rem; border-radius: .875rem; background: var(--secondary) }
li small { font-size: .75rem }
.mine { justify-items: end }
.mine p { background: var(--selected) }
form > div { flex: 1 1 8rem }
