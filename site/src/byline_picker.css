.picker {
  display: grid;
  gap: 1rem;
  align-content: start;
  padding: 1.1rem;
  border-radius: var(--radius);
  background: var(--muted);
}

.picker .stack { --gap: 0.6rem }
.picker h2 { font-size: 1.05rem }
.segmented button { flex: 1 }
.verdict .byline { font-size: 1.3rem; line-height: 1.25 }
.passed-over { padding: 0; color: var(--muted-foreground); font-size: 0.85rem; list-style: none }
.passed-over li { display: flex; gap: 1rem; justify-content: space-between }
.passed-over span { white-space: nowrap }
