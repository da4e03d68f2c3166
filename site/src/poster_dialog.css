.poster-dialog { width: fit-content; max-width: calc(100vw - 1.5rem); max-height: calc(100dvh - 1.5rem); padding: 1rem }

.spread { display: flex; flex-wrap: wrap; justify-content: center; gap: 1.25rem 1.5rem }

#poster { width: min((100dvh - 4rem) / 1.414, 100vw - 4rem); height: auto; align-self: start }

form { display: flex; flex-direction: column; gap: 0.9rem; width: 17rem; margin: 0 }
form p, form h2 { margin: 0 }
.buttons { margin-top: auto }
