.filters input { flex: 1 1 12rem; width: auto }
.filters select { flex: 0 1 auto; width: auto }

.complaints { display: grid; gap: 0.75rem; padding: 0; list-style: none }
.complaints > li { position: relative; display: flex; gap: 1.1rem; align-items: start }
.complaints > li:hover { border-color: var(--primary) }

.gist { display: grid; flex: 1; gap: 0.35rem; min-width: 0; overflow-wrap: anywhere }
.gist > * { margin: 0 }
.gist h2 { font-size: 1.3rem; line-height: 1.25 }
.byline { font-size: 1.05em }
.gist a { color: inherit; text-decoration: none }

/* The title's link covers its whole card. */
.gist a::after { content: ""; position: absolute; inset: 0 }

.excerpt { display: -webkit-box; overflow: hidden; -webkit-box-orient: vertical; -webkit-line-clamp: 2 }

.tally { flex: none; width: 4.75rem; color: var(--muted-foreground); font-size: 0.8rem; text-align: center }
.tally strong { display: block; color: var(--primary-text); font: 700 2rem / 1.1 var(--font-heading) }
.unsupported strong { color: inherit; font-weight: normal }

@media (width < 36rem) {
  .filters input { flex-basis: 100% }
  .filters select { flex: 1 1 0; min-width: 0 }
  .complaints > li { display: grid; grid-template-columns: auto 1fr; gap: 0.4rem 0.9rem }
  .tally { grid-column: 2; width: auto; margin: 0; text-align: start }
  .tally strong { display: inline; font-size: 1.25rem }
}
