.replay {
  display: grid;
  gap: 0.5rem;
  margin-top: auto;
  padding: 0.7rem 0.9rem 0.9rem;
  border: 1px solid var(--border);
  border-radius: var(--radius);
  background: #1b1916;
}

.caption { margin: 0; font-size: 0.9rem; font-variant-numeric: tabular-nums }
input { width: 100% }
