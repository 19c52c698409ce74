.post { display: flex; gap: 1.1rem; align-items: start }
.sheet { display: flex; flex: 1; flex-wrap: wrap; gap: 0.75rem; align-items: start; min-width: 0 }
.signature { flex: 1 1 16rem }
.buttons:empty { display: none }
.sheet h2 { margin-bottom: 0.2rem; font-size: 1.15rem; font-weight: normal; text-wrap: wrap }
.sheet strong { color: var(--foreground) }
.message { width: 100%; max-width: none; margin: 0; line-height: 1.6; white-space: pre-wrap; overflow-wrap: anywhere }

.official { background: var(--muted) }

.seal {
  display: grid;
  flex: none;
  place-items: center;
  width: 2.25rem;
  height: 2.25rem;
  border-radius: 50%;
  background: var(--primary);
  color: var(--primary-foreground);
}

.removed { color: var(--muted-foreground); font-style: italic }
