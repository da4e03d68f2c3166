.guide { display: grid; gap: 0.15rem }

.guide h2 {
  margin: 0 0 0.15rem;
  font: 600 0.75rem var(--font-sans);
  letter-spacing: 0.08em;
  text-transform: uppercase;
  color: var(--muted-foreground);
}

.species {
  display: flex;
  align-items: center;
  gap: 0.7rem;
  width: 100%;
  padding: 0.25rem 0.55rem 0.25rem 0.35rem;
  border: 1px solid transparent;
  border-radius: var(--radius);
  text-align: start;
}

.species:hover { background: #ffffff0d }
.species[aria-pressed="true"] { border-color: var(--brass); background: #d9b7741f }

.words { flex: 1; display: grid; grid-template-columns: auto 1fr; align-items: baseline; line-height: 1.25 }
.words strong { font: 500 1.05rem var(--font-heading) }
.words small { grid-column: 1 / -1; color: var(--muted-foreground) }

/* The reason itself stays bright enough to read. */
.dimmed :is(.swatch, strong) { opacity: 0.4 }
.dimmed small { opacity: 0.7 }
.why { margin-left: 0.5rem; font-size: 0.75rem; font-style: italic; color: var(--muted-foreground) }
.guide p { margin: 0; font-size: 0.9rem }

.tally { font-size: 0.8rem; font-weight: 600; font-variant-numeric: tabular-nums; white-space: nowrap }
.tally.unused { visibility: hidden }

.swatch { flex: none; width: 2.1rem; height: 2.1rem; border-radius: 0.4rem }
.swatch path { fill: #000; fill-opacity: 0.68 }

/* In a high-contrast theme the look gives a pressed button HighlightText, and lets our colors through. */
@media (forced-colors: active) {
  .species[aria-pressed="true"] { border-color: Highlight; background: Highlight }

  /* The tally's own color is set on the element. */
  .species[aria-pressed="true"] :is(.swatch, strong, small, .why, .tally) { color: inherit !important; opacity: 1 }
}
