.sides { display: grid; gap: 1rem; grid-template-columns: repeat(auto-fit, minmax(14rem, 1fr)) }
.sides button {
  display: grid; gap: .375rem; justify-items: start; align-content: start; padding: 1.25rem;
  border: 1px solid var(--border); border-radius: var(--radius); background: var(--card);
  text-align: start; white-space: normal;
}
.sides button[aria-pressed=true] { border-color: var(--primary); background: var(--selected) }
.sides :global(svg) { width: 2rem; height: 2rem; color: var(--primary-text) }
.sides strong { font-size: 1.125rem }
