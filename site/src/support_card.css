.tally strong { display: block; color: var(--primary-text); font: 700 2.75rem / 1.1 var(--font-heading) }
button { justify-content: center; width: 100% }
