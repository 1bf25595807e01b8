.badge { white-space: normal }

.standing-card { display: flex; flex-wrap: wrap; gap: .75rem 1rem; align-items: center; margin-bottom: 1rem }
.figure { display: grid; flex: 1 1 auto; gap: .25rem; justify-items: start }
.figure strong { font: 700 2rem/1.1 var(--font-heading); font-variant-numeric: lining-nums tabular-nums }
