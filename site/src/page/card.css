section {
  display: grid;
  gap: 0.55rem;
  width: var(--column);
  margin-top: 0.75rem;
  padding: 0.55rem 0.85rem 0.8rem;
  border-top: 5px solid;
  border-radius: 6px 6px 14px 14px;
  background: var(--glass);
  pointer-events: auto;
}

/* placing.stet moves the card to one of these if its usual position would hide its subject. */
section.across { align-self: end }

/* A folded card stops short of the knot on your house. */
section.folded { width: fit-content; max-width: calc(37.5vw - 1.75rem); padding-block: 0.2rem 0.3rem }
.folded h3 { font-size: 1.05rem }

.title { display: flex; align-items: center; gap: 0.5rem }
.title button { flex: none; margin: 0 -0.4rem 0 auto; color: var(--cream) }
.title .fold { margin: 0 -0.4rem 0 -0.55rem }
h3 { font: 600 1.2rem / 1.1 var(--font-heading) }
.age, .others { color: #cfc6ee; font-size: 0.78rem; white-space: nowrap }

/* There's room for three lines, so that the buttons stay put from one year to the next. */
.line { min-height: 3lh; font: 1.05rem / 1.3 var(--font-heading) }

.onward, .others { display: flex; flex-wrap: wrap; align-items: center; gap: 0.3rem }
.onward { justify-content: space-between }

/* A close-up goes by the card's size, so that mustn't depend on what these buttons say just now. */
.onward button { flex: none; width: 10.4em; padding-inline: 0; white-space: nowrap }
.onward strong + .primary { width: 8.4em }
.onward .closer { width: 7.2em; margin-left: auto; border: 1px solid var(--brass); background: none; color: var(--brass) }
.onward .closer:hover { background: rgb(255 255 255 / 0.14) }

strong { display: flex; align-items: center; gap: 0.3rem; color: var(--brass); font-size: 0.85rem }

.subject {
  display: inline-flex;
  align-items: center;
  gap: 0.35rem;
  width: auto;
  padding: 0.25em 0.7em;
  border-radius: 1rem;
  background: rgb(255 255 255 / 0.12);
  color: var(--cream);
}

.subject:hover { background: rgb(255 255 255 / 0.25) }
.subject span { width: 0.6em; height: 0.6em; border-radius: 50% }

/* A phone's card has to be short, or it hides the front row of dancers. */
@media (max-aspect-ratio: 1) {
  section { gap: 0.35rem; margin-top: auto; padding-block: 0.3rem 0.6rem }
  section.folded { max-width: none }
  section.above { margin-top: 0.2rem }
  .line { min-height: 2lh; font-size: 1rem }
  .others { flex-wrap: nowrap; overflow-x: auto; scrollbar-width: none }
  .subject { flex: none }
}

/* Stet's look makes the buttons ten pixels taller for a finger. In a short window they keep that
   size, and the card finds the room by giving up its own. */
@media (pointer: coarse) and (max-height: 43rem) {
  .title button, .title .fold { margin-block: -5px }
}

/* "It begins here" takes two lines before the buttons do. */
@media (pointer: coarse) and (max-height: 43rem) and (max-aspect-ratio: 1) {
  strong { flex: 1 1 min-content; font-size: 0.78rem; line-height: 1.1 }
}

@media (pointer: coarse) and (max-height: 32rem) {
  section:not(.folded) { gap: 0.2rem; padding-block: 0.3rem 0.4rem }
}
