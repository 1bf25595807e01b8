article { --gap: 1.5rem; width: 100%; max-width: 46rem; margin-inline: auto; padding: clamp(1.25rem, 4vw, 2.5rem) }
.above { width: 100%; max-width: 46rem; margin-inline: auto }
.parties { display: grid; gap: 1rem 2rem; grid-template-columns: repeat(auto-fit, minmax(13rem, 1fr)) }
.parties > div { display: grid; align-content: start }
h2, hgroup { break-after: avoid }
.details { white-space: pre-wrap }

@media print {
  article { border: 0; box-shadow: none }
  .print, .above { display: none }
}
