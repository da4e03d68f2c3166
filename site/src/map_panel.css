.frame { flex: none; cursor: pointer }
#map { display: block; width: 100%; aspect-ratio: 1; border-radius: 0.3rem }

p { margin: 0 }
button { flex: none; align-self: end }

.shares { flex: none }
.shares :global(td), .shares :global(th) { height: 1.9rem; padding-block: 0 }

.ink {
  display: inline-block;
  width: 0.8rem;
  height: 0.8rem;
  margin-right: 0.55rem;
  border-radius: 0.2rem;
  vertical-align: -0.05rem;
  forced-color-adjust: none;
}

.measured { display: block; margin: -0.15rem 0 0.2rem 1.35rem; color: var(--brass) }
