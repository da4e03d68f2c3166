.checking { display: grid; gap: 0.5rem; margin-top: auto }

.verdict { display: flex; flex-wrap: wrap; align-items: center; justify-content: space-between; gap: 0.4rem }
.verdict p { margin: 0; font-size: 0.9rem }

.progress { display: flex; align-items: center; gap: 0.75rem }
.progress progress { flex: 1; min-width: 0 }
.labeled { font-size: 0.85rem; color: var(--muted-foreground); white-space: nowrap }
