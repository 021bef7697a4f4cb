.grades { border: 0; box-shadow: none; gap: 0.3rem }
.grades :global([role="tab"]) { display: grid; gap: 0; justify-items: center; height: auto; padding: 0.3rem clamp(0.3rem, 2.5vw, 0.9rem); align-content: start; flex: 0 1 auto; white-space: normal }
.grades :global([aria-selected="true"]) { border-color: var(--gold); color: var(--gold) }
strong { font: 700 1.1rem var(--font-heading) }
small { color: var(--mist) }

nav { position: relative; display: flex; gap: 0.5rem; align-items: center; justify-content: center }
h2 { margin: 0; color: var(--gold); font: 700 1.15rem var(--font-heading) }

/* On a phone held sideways there's no height for the grades to wrap into. */
@media (30rem <= width < 66rem) and (height < 30rem) {
  .grades { flex: none }
  .grades :global([role="tab"]) { padding-inline: 0.5rem }
  small { font-size: 0.75rem }
}
