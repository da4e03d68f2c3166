.help { width: 50rem; max-width: calc(100vw - 1.5rem) }
header { margin-bottom: 1rem }
h2, p { margin: 0 }
strong { color: var(--brass) }
.columns { --column-width: 18rem; --gap: 1rem 2rem }
.stack { --gap: 0.75rem }
