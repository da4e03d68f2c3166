.measure { flex: none; align-self: start; margin: 0 }

.note { display: flex; flex-wrap: wrap; align-items: center; gap: 0 0.5rem }
.name { color: var(--muted-foreground) }
.eraser { margin-left: auto; min-height: 1.5rem; padding: 0 0.3rem; font-weight: 400 }

.marked { min-width: 2.2rem; font-weight: 600; white-space: nowrap }
.marked.muted { font-weight: 400; font-style: italic }

.choices { flex: 1 0 100%; display: grid; grid-template-columns: repeat(auto-fit, minmax(2.8rem, 1fr)) }

.choice {
  display: grid;
  justify-items: center;
  align-content: start;
  gap: 0.15rem;
  padding: 0.25rem 0 0.15rem;
  border: 1px solid transparent;
  border-radius: var(--radius);
  font-size: 0.68rem;
  line-height: 1.2;
  text-align: center;
}

.choice:hover { background: #ffffff0d }
.choice[aria-pressed="true"] { border-color: var(--brass); background: #d9b7741f }
.choice :global(.swatch) { width: 1.5rem; height: 1.5rem }

/* As for the picked mineral in guide.css. */
@media (forced-colors: active) {
  .choice[aria-pressed="true"] { border-color: Highlight; background: Highlight }
}
