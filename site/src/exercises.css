p { margin: 0 }
.question { font-weight: 700 }
[role="status"] { color: var(--cinnabar) }
[role="status"].right { color: var(--jade); font-weight: 600 }

button { min-width: 3.4rem; border: 1px solid var(--button-edge); background: var(--fresh-paper) }
button[aria-pressed="true"] { background: var(--maya-blue); color: white }

figure {
  display: flex;
  gap: clamp(0.3rem, 2vw, 0.8rem);
  align-items: end;
  justify-content: center;
  min-height: min(11rem, 34vw);
  margin: 0;
  font: 700 1.5rem / min(4.8rem, 15vw) var(--font-heading);
}

.value { min-width: 3.5rem }

.tablet { width: min(7.2rem, 20vw); padding: 0.3rem }
.tablet:only-child { width: 13rem }
.tablet:not(.layered) > :global(svg + svg) { border-top: 1px solid var(--groove) }
.place-values { display: grid; font-size: 0.85rem }
