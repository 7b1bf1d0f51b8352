.tools { position: absolute; top: 0.9rem; right: 0.9rem; display: flex; gap: 0.4rem }
.tools button { border: 0; border-radius: 2rem }
.tools .icon { background: var(--glass); color: var(--cream) }
.tools .icon:hover { color: var(--brass) }
.tools .icon[aria-pressed="true"] { background: var(--cream); color: var(--ink) }

.panel { --border: #4a4184; --muted-foreground: #cfc6ee; background: #221a52; color: var(--cream) }
.heading { display: flex; align-items: center; justify-content: space-between }
h2 { margin: 0; font: 1.5rem var(--font-heading) }
h3 { color: var(--brass); font: 600 0.75rem var(--font-sans); letter-spacing: 0.15em; text-transform: uppercase }
.choices { display: flex; flex-wrap: wrap; gap: 0.4rem }

/* On a tall screen the tools go beside the year, above the party's sky. */
@media (max-aspect-ratio: 1) {
  .tools { top: 2rem; right: 0.6rem; gap: 0.2rem }
  .tools button { width: 2.4rem; height: 2.4rem; min-height: 0; padding: 0 }
  .tools span { display: none }
}

/* They're larger for a finger, so on a sideways phone they go up to keep above the moon. */
@media (pointer: coarse) and (max-height: 32rem) and (orientation: landscape) {
  .tools { top: 2px }
}
