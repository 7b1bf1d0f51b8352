@import "stet/look";

@palette { color: #ffc233 }

:root {
  --night: #17154a;
  --glass: rgb(23 17 58 / 0.92);
  --cream: #fff6e3;
  --brass: #ffd879;
  --ink: #2b1d45;
  --font-heading: "Iowan Old Style", "Palatino Linotype", Palatino, Georgia, "Liberation Serif", serif;
  --radius: 12px;
  background: var(--night);
}

main {
  position: fixed;
  inset: 0;
  overflow: hidden;
  background: var(--night);
  color: var(--cream);
}

canvas {
  position: absolute;
  width: 100%;
  height: 100%;
  touch-action: none;
  -webkit-tap-highlight-color: transparent;
}

/* The words float over the sky, and let the pointer through to it. */
.words {
  --column: min(18.5rem, 52vw);
  position: absolute;
  inset: 1.25rem 1.5rem auto;
  display: flex;
  flex-direction: column;
  outline: none;
  isolation: isolate;
  pointer-events: none;
}

.words header, .caption, .hint { width: var(--column) }

.words header, .caption {
  font-family: var(--font-heading);
  text-shadow: 0 1px 2px rgb(20 10 50 / 0.7), 0 0 14px rgb(20 10 50 / 0.7);
}

/* A close-up can put anything behind the heading, such as pale paving or white hair. */
.words header { position: relative }

.words header::before {
  content: "";
  position: absolute;
  inset: -2rem 0 -0.2rem -2rem;
  z-index: -1;
  border-radius: 0 0 14px;
  background: var(--glass);
  opacity: 0;
  transition: opacity 0.25s;
}

.words header.backed::before { opacity: 1 }

.words :is(h1, h2, h3, p) { margin: 0 }

h1 {
  color: var(--brass);
  font: 600 0.72rem var(--font-sans);
  letter-spacing: 0.2em;
  text-transform: uppercase;
}

.year { font-size: 3.75rem; font-variant-numeric: lining-nums; line-height: 1.05 }
.words h2 { font-size: 1.25rem; font-style: italic; font-weight: 400 }
.words .caption { margin-top: 0.4rem; font-size: 1.05rem; line-height: 1.35 }

canvas.pointing { cursor: pointer }

.name-tag {
  position: absolute;
  z-index: 1;
  margin: 0;
  padding: 0.1rem 0.6rem;
  border-radius: 1rem;
  background: var(--glass);
  font-size: 0.85rem;
  white-space: nowrap;
  translate: -50% 1.6rem;
  pointer-events: none;
}

.words .hint {
  margin-top: 0.8rem;
  padding: 0.5rem 0.75rem;
  border-radius: 10px;
  background: var(--glass);
  font-size: 0.82rem;
  line-height: 1.4;
}

.hint button { color: var(--brass); font: inherit; text-decoration: underline; pointer-events: auto }

/* On a tall screen the story goes below the party, over the underside of the world. */
@media (max-aspect-ratio: 1) {
  .words { --column: min(26rem, 100%); inset: 0.9rem 0.9rem 5.4rem }
  .words::before {
    content: "";
    position: fixed;
    inset: 0 0 auto;
    z-index: -1;
    height: 8rem;
    background: linear-gradient(var(--glass), transparent);
  }

  .words header::before { right: -0.9rem }
  .year { font-size: 2.6rem }
  .words .caption { margin-top: auto; padding: 0.6rem 0.75rem 0; border-radius: 10px 10px 0 0; background: var(--glass); font-size: 1rem }
  .words .hint { margin: 0; border-radius: 0 0 10px 10px }
}

/* A short one has a slimmer bar of years, so the story can go lower. */
@media (max-height: 43rem) and (3 / 5 <= aspect-ratio <= 1) {
  .words { bottom: 2.4rem }
}

@media (max-height: 32rem) and (3 / 5 <= aspect-ratio <= 1) {
  .words { bottom: 2.9rem; zoom: 0.78 }
}

@media ((max-height: 32rem) or (max-width: 66rem)) and (orientation: landscape) {
  .words { inset: 0.6rem 0.8rem auto; zoom: 0.78 }
  .year { font-size: 2.4rem }
}
