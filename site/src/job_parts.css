.trade-icon {
  display: grid; flex: none; place-items: center; width: 2.75rem; height: 2.75rem;
  border-radius: var(--radius); background: var(--selected); color: var(--primary-text);
}
.trade-icon :global(svg) { width: 1.375rem; height: 1.375rem }

.job-header { display: flex; flex-wrap: wrap; gap: 1rem; align-items: center }
.job-header .trade-icon { width: 3.5rem; height: 3.5rem }
.job-header hgroup { flex: 1 1 14rem; min-width: 0 }

li { position: relative; display: flex; flex-wrap: wrap; gap: .5rem 1rem; align-items: center; padding: 1rem 1.25rem }
li:not(:first-child) { border-top: 1px solid var(--border) }
li:hover { background: var(--muted) }
.job-name { display: grid; flex: 1 1 13rem; min-width: 0 }
.job-name a { color: inherit; font-size: 1.0625rem; font-weight: 600; text-decoration: none }
.job-name a::after { content: ""; position: absolute; inset: 0 }
.job-name small { color: var(--muted-foreground) }
.standing { display: flex; flex-wrap: wrap; gap: .5rem .75rem; align-items: center }
.preview { max-width: 46rem; overflow: hidden; text-overflow: ellipsis; white-space: nowrap }
