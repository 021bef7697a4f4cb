.page { min-height: 100dvh; padding: 1rem 1.5rem 2rem; isolation: isolate }

.page::before {
  content: "";
  position: fixed;
  inset: 0;
  z-index: -1;
  background:
    var(--jungle) bottom / max(100%, 60rem) auto no-repeat,
    linear-gradient(#091522, #11303a 45%, #35655a 80%);
}

header, main { max-width: 80rem; margin-inline: auto }

header { display: flex; flex-wrap: wrap; gap: 0.5rem 1.5rem; align-items: center; justify-content: space-between }
h1 { margin: 0; color: var(--gold); font-size: 1.75rem; letter-spacing: 0 }
hgroup p { margin: 0; color: var(--mist) }

main { display: grid; grid-template-columns: 1fr minmax(26rem, 41rem); gap: 2rem; align-items: start; padding: 1.2rem 0 0 }
.site { display: grid; gap: 0.7rem }
.bench { position: sticky; top: 0.5rem; display: grid; gap: 0.7rem; min-width: 0 }

.toolbar { display: flex; gap: 0.2rem; align-items: center }
.count { margin: 0 auto 0 0; color: var(--mist) }
.invitation { background: var(--gold); color: var(--ink); font-weight: 600 }

/* With no room beside the stone, the tools go above it, and the notebook below. */
@media (width < 66rem) {
  .page { padding: 0.6rem 0.4rem 0 }
  header { justify-content: center; text-align: center }
  h1 { font-size: 1.45rem }
  main { display: flex; flex-direction: column; gap: 0.7rem; align-items: stretch; max-width: 41rem; padding: 0.4rem 0 }
  .bench { display: contents }
  .toolbar { order: -1; gap: 0 }
  .invitation { flex-shrink: 1; padding: 0.1rem 0.5rem; font-size: 0.8rem; line-height: 1.1; white-space: normal }
  .invitation :global(svg) { display: none }
  .count { padding-inline: 0.3rem; font-size: 0.8rem; line-height: 1.1 }
}

/* On a phone held sideways, the header is one line, and the chisel has a column to itself. */
@media (30rem <= width < 66rem) and (height < 30rem) {
  .page { padding-top: 0.2rem }
  header { flex-wrap: nowrap; gap: 0.7rem; justify-content: space-between; padding-left: 0.3rem; text-align: left }
  h1 { font-size: 1.1rem }
  hgroup p { display: none }
  main { display: grid; grid-template: auto auto 1fr / minmax(0, 1fr) var(--chisel-width); gap: 0.3rem 0.7rem; align-items: start; max-width: none }
  .toolbar, .site { grid-column: 1 }
}
