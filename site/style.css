@import "stet/look";

@palette { color: #d9b774; gray: warm }

:root {
  --font-heading: "Iowan Old Style", "Palatino Linotype", Palatino, Georgia, serif;
  --brass: #d9b774;
}

body { background: #0d0c0b }

/* The microscope fills the window, beside a panel of fixed width. */
.bench { display: grid; grid-template-columns: minmax(0, 1fr) 25.5rem; height: 100dvh }

/* A notice may stay, so it keeps clear of the buttons or the replay at the foot of the panel. */
.notices { --toasts-inset: auto 1rem 5.5rem auto }
.bench:has(.replay) .notices { --toasts-inset: auto 1rem 9rem auto }

.scope {
  position: relative;
  display: grid;
  grid-template-rows: auto minmax(0, 1fr) auto;
  gap: 0.6rem;
  padding: 1rem 1.25rem 0.8rem;
  background: radial-gradient(circle at 50% 46%, #24201a, #0d0c0b 72%);
}

.scope > header { display: flex; justify-content: space-between; align-items: start; gap: 0.75rem }
.scope h1 { margin: 0; font-size: 1.6rem; font-weight: 500; line-height: 1.15; color: #f6ecd6 }

.specimen { font-size: 0.85rem }

.eyepiece { grid-row: 2; container-type: size; display: grid; place-items: center }

#eyepiece {
  width: 100cqmin;
  height: 100cqmin;
  border-radius: 50%;
  box-shadow: 0 1rem 3rem #000a;
  touch-action: none;
  cursor: crosshair;
}

#eyepiece.over-rim { cursor: grab }
#eyepiece.over-rim:active { cursor: grabbing }

.controls {
  grid-row: 3;
  display: flex;
  flex-wrap: wrap;
  justify-content: center;
  align-items: center;
  gap: 0.5rem 0.75rem;
}

.turning { display: flex; align-items: center; gap: 0.5rem; flex: 1 1 9rem; max-width: 19rem }
.tools { display: flex; gap: 0.15rem }

/* The slider gives way before the controls wrap, since a second row would shrink the view. */
.turning input { flex: 1; width: 5.5rem; min-width: 0 }
.degrees { width: 2.4rem; font-variant-numeric: tabular-nums; color: var(--brass) }

.panel { display: flex; flex-direction: column; min-height: 0; border-left: 1px solid var(--border) }

.panel-bar { display: flex; align-items: center; gap: 0.75rem; padding: 0.5rem 1.1rem 0 }
.panel-bar [role="tablist"] { flex: 1; margin: 0 }

.panel-body {
  flex: 1;
  display: flex;
  flex-direction: column;
  gap: 0.75rem;
  margin: 0;
  padding: 0.75rem 1.1rem 0.9rem;
  overflow-y: auto;
}

.panel h2, dialog h2 { font-family: var(--font-heading) }
dialog h2 { font-size: 1.4rem; font-weight: 500; color: var(--brass) }

dialog header { display: flex; justify-content: space-between; align-items: center }

.buttons { display: flex; gap: 0.5rem }
.buttons > * { flex: 1 }
.right { color: #9bd6a8 }
.wrong { color: #ffb199 }

/* With room to spare, the heading moves into the corners that the round view leaves empty. */
@media (min-width: 75rem) and (min-aspect-ratio: 3 / 2) {
  .scope > header { position: absolute; inset: 1rem 1.25rem auto; pointer-events: none }
  .scope > header > * { pointer-events: auto }
}

/* On a phone the view stays in sight, and everything else scrolls under it. */
@media (max-width: 54rem), (max-width: 64rem) and (max-height: 32rem) and (min-aspect-ratio: 3 / 2) {
  :root { --eyepiece-size: min(100vw - 0.5rem, 48dvh); scroll-padding-top: var(--eyepiece-size) }

  .bench { display: block; height: auto; background: #0d0c0b }
  .scope { display: contents }
  .scope > header { padding: 0.75rem 0.9rem 0 }
  .scope h1 { font-size: 1.3rem }

  .eyepiece {
    position: sticky;
    top: 0;
    z-index: 2;
    height: var(--eyepiece-size);
    padding: 0.3rem;
    background: #0d0c0b;
  }

  #eyepiece { box-shadow: none }
  .controls { gap: 0.25rem 0.5rem; justify-content: space-between; padding: 0.4rem 0.75rem }
  .controls .segmented button { padding-inline: 0.5rem }
  .lamp, .turning { order: 1 }
  .turning { flex: 1 1 15.5rem; max-width: none }
  .panel { border-left: 0 }
  .panel-body { overflow-y: visible }
}

/* On a phone held sideways it all scrolls beside the view, which is as tall as there's room for. */
@media (max-width: 64rem) and (max-height: 32rem) and (min-aspect-ratio: 3 / 2) {
  :root { --eyepiece-size: clamp(76dvh + 0.6rem, 100vw - 22.5rem, 100dvh); scroll-padding: 0.5rem 0 }

  .bench { padding-left: var(--eyepiece-size) }
  .eyepiece { position: fixed; inset: 0 auto 0 0; width: var(--eyepiece-size); height: auto }
}
