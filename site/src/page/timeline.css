nav {
  --room: calc(100vw - 0.8rem);
  --spare: 0px;
  position: absolute;
  inset: auto 0.4rem max(0.7rem, env(safe-area-inset-bottom));
  display: flex;
  align-items: center;
  gap: 0.2rem;
  max-width: calc(clamp(19rem, var(--room), 42rem) + var(--spare));
  margin: auto;
  padding: 5px;
  border-radius: 2rem;
  background: var(--glass);
}

button { border-radius: 2rem; color: var(--cream) }

.years { position: relative; display: grid; flex: 1; grid-template-columns: repeat(9, minmax(0, 1fr)) }

.years button {
  position: relative;
  height: 2.4rem;
  padding: 0;
  font-size: clamp(0.75rem, 3.2vw, 0.95rem);
  font-weight: 600;
  text-align: center;
}

.years button:hover { background: rgb(255 255 255 / 0.14) }
.years button[aria-current="true"] { color: var(--brass) }

.marker {
  position: absolute;
  width: calc(100% / 9);
  height: 100%;
  border: 2px solid var(--brass);
  border-radius: 2rem;
  background: rgb(255 216 121 / 0.14);
}

.thread {
  position: absolute;
  top: calc(-7px - var(--row) * 5px);
  height: 4px;
  border-radius: 2px;
  box-shadow: 0 0 0 1px var(--ink);
}

/* In a short window the bar is slim and holds its threads, to keep below the tortoise. */
@media (max-height: 43rem) and (min-aspect-ratio: 3 / 5) {
  nav { bottom: 0.15rem; padding: 0 }
  nav, .marker, .years button { border-radius: 0.5rem }
  button, .years button { height: clamp(1.5rem, 12dvh - 12.5px, 1.9rem); min-height: 0 }
  .thread { top: auto; bottom: calc(2px + var(--row) * 2.5px); height: 2px; box-shadow: none; pointer-events: none }
}

/* In a wide one it fits between the knots of the shed and Mr Grimsby's house, which are 530 of the
   stage's units each way from the middle. A unit is as in Screen.new. */
@media (orientation: landscape) {
  nav { --unit: min(100vw / 1280, 100dvh / 820); --room: calc(1060 * var(--unit) - 24px) }
  .years button { font-size: clamp(0.75rem, 30 * var(--unit), 0.95rem) }
}

/* The zoom buttons widen for a finger only as far as the bar can, so the years never narrow. */
@media (pointer: coarse) {
  nav { --spare: clamp(0px, var(--room) - 42rem, 24px) }
  nav > button { width: calc(32px + var(--spare) / 2); min-width: 0; padding-inline: 0 }
}
