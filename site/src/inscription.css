.inscription { display: grid; gap: 1rem; padding: 1.8rem clamp(1rem, 4vw, 2.2rem) }
.inscription h2 { color: var(--cinnabar); font: 700 2rem / 1.1 var(--font-heading) }
p { margin: 0 }

blockquote {
  display: grid;
  gap: 0.7rem;
  margin: 0;
  padding: 0.2rem 0 0.2rem 1.2rem;
  border-left: 4px double var(--maya-blue);
  color: inherit;
  font: italic 1.25rem / 1.4 var(--font-heading);
}

@media (prefers-reduced-motion: no-preference) {
  .inscription { animation: arrive 0.9s ease-out }
}

@keyframes arrive {
  from { opacity: 0; translate: 0 1rem }
}
