.notebook {
  display: flex;
  align-items: center;
  gap: 1rem;
  flex: none;
  min-height: 9.75rem;
  padding: 0.7rem 0.9rem;
  border: 1px solid var(--border);
  border-radius: var(--radius);
  background: #1b1916;
}

.invitation h2 { margin: 0 0 0.3rem; font-size: 1.35rem; font-weight: 500; color: var(--brass) }
.invitation p { margin: 0 }

.findings { flex: 1; display: grid; gap: 0.35rem; justify-items: start }
.findings dl { display: grid; grid-template-columns: 3.4rem 1fr; align-items: baseline; gap: 0.15rem 0.5rem; margin: 0 }
.findings dt { color: var(--muted-foreground); font-weight: 400 }
.findings dd { margin: 0; font-weight: 600 }
.lean { margin: 0; font-size: 0.78rem; font-variant-numeric: tabular-nums; color: var(--brass) }
.findings dd.muted { font-weight: 400; font-style: italic }

.own { flex: 1; display: grid; gap: 0.3rem; min-width: 0 }
.turn { display: flex; flex-wrap: wrap; align-items: center; justify-content: space-between; gap: 0.3rem }

.light-curve { min-width: 0; width: min(7.4rem, 26vw); border-radius: 50%; background: #0b0a0a }
.dial { fill: none; stroke: #4a4234; stroke-width: 0.6 }
.petals { fill: currentColor }
.petals.twin { opacity: 0.35 }
.needle { stroke: var(--brass); stroke-width: 0.9 }
.now { fill: #fff; stroke: #000; stroke-width: 0.8 }
