.lesson { width: min(36rem, 100vw - 1rem); max-width: none; padding: 1.2rem clamp(0.9rem, 4vw, 1.6rem) }
header, footer { display: flex; align-items: start; justify-content: space-between }
hgroup p { margin: 0; color: var(--faded-ink); font-size: 0.8rem }
.lesson h2 { color: var(--cinnabar); font: 700 1.5rem var(--font-heading) }

/* Every page is as tall as the tallest, so that Next stays under the pointer. */
.exercise { display: grid; gap: 0.8rem; align-content: start; min-height: 25rem; font-size: 1rem }
