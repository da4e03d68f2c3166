h2 { margin: 0 0 0.2rem; font-size: 1.35rem; font-weight: 500; color: var(--brass) }
p { margin: 0; font-size: 0.9rem }
button, .order { flex: none }

.order :global(li) { padding-block: 0.2rem }

.entry { flex: 1; display: flex; align-items: center; gap: 0.7rem }
.entry strong { font: 500 1.05rem var(--font-heading) }
.entry small { color: var(--muted-foreground) }
.entry :global(.swatch) { width: 1.6rem; height: 1.6rem }
