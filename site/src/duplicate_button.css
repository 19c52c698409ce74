.main-title { margin: 0; font: 1.15rem var(--font-heading); overflow-wrap: anywhere }
