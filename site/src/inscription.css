.inscription { display: grid; gap: 1rem; padding: 1.8rem clamp(1rem, 4vw, 2.2rem) }
.inscription h2 { color: var(--cinnabar); font: 700 2rem / 1.1 var(--font-heading) }
p { margin: 0 }

blockquote {
  display: grid;
  gap: 0.7rem;
  margin: 0;
  padding: 0.2rem 0 0.2rem 1.2rem;
  border-left: 4px double var(--maya-blue);
  color: inherit;
  font: italic 1.25rem / 1.4 var(--font-heading);
}

/* On a phone held sideways it takes the chisel's place, so it's seen from anywhere on the stone. */
@media (30rem <= width < 66rem) and (height < 30rem) {
  .inscription { grid-area: 1 / 2 / -1; position: sticky; top: 0.4rem; gap: 0.5rem; padding: 0.7rem; font-size: 0.8rem }
  .inscription h2 { font-size: 1.2rem }
  blockquote { gap: 0.3rem; padding-left: 0.6rem; font-size: 0.85rem; line-height: 1.25 }
}

@media (prefers-reduced-motion: no-preference) {
  .inscription { animation: arrive 0.9s ease-out }
}

@keyframes arrive {
  from { opacity: 0; translate: 0 1rem }
}
