.paper { font: 1.05rem / 1.5 var(--font-heading); overflow-wrap: anywhere }
.paper p { max-width: none; margin: 0 }
.paper > * + *, .paper > p + p, .paper > div + p { margin-top: 1.25rem }
.paper h1 { margin: 0; font-size: 1.4rem }
.paper h2 { margin: 0 0 0.2rem; font-size: 1.05rem }

.typed { white-space: pre-wrap }
.sender { text-align: end }
.dateline { display: flex; flex-wrap: wrap; gap: 0 1rem; align-items: baseline; justify-content: space-between }
.item { break-inside: avoid }
.aside { font-style: italic }

/* The room above it is for a signature. */
.paper > p.signed { padding-top: 2.5rem; break-before: avoid }

@media screen {
  .paper {
    max-width: 46rem;
    padding: clamp(1.25rem, 5vw, 3.5rem);
    border: 1px solid var(--border);
    background: var(--card);
  }
}
