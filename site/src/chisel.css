.chisel { display: grid; grid-template-columns: auto 1fr auto; gap: 0.4rem 1rem; align-items: center }

.close-up { grid-row: span 2; width: 9.5rem; padding: 0.35rem }
.caption p { margin: 0.2rem 0 0 }
.prompt { color: var(--faded-ink); font-size: 0.82rem }
.refusal { color: var(--cinnabar); font-weight: 600 }

.pencil { grid-column: 2 / -1; display: flex; gap: 0.4rem; align-items: stretch }
.pencil label, .pencil button { height: 1.9rem; margin: 0 }
.pencil label { display: flex; gap: 0.4rem; align-items: center; cursor: pointer }
.pencil input { margin: 0 }

/* While the pencil is on, the chisel is edged in graphite, and its carvings are drawn in it. */
.pencilling { outline: 3px solid var(--graphite); outline-offset: -5px }
.pencilling label { border-color: var(--graphite); background: var(--graphite); color: white }

.candidates { grid-column: 1 / -1; display: grid; grid-template-columns: repeat(10, 1fr); gap: 0.3rem; margin-top: 0.2rem }

.candidate {
  display: grid;
  grid-template-columns: 100%;
  gap: 0;
  min-width: 0;
  padding: 0.25rem 0.2rem 0.1rem;
  border: 1px dashed #b9a98880;
  border-radius: 0.45rem;
  color: #b5a789;
  font-size: 0.8rem;
  text-align: center;
}

.candidate span { color: #7b6e55 }
.allowed { border: 1px solid var(--button-edge); background: var(--fresh-paper); color: var(--red-ochre); box-shadow: 0 2px 0 var(--button-edge) }
.allowed span { color: inherit; font-weight: 700 }
.pencilling .allowed:not(.chosen) { color: var(--graphite) }
.allowed:hover { border-color: var(--maya-blue); color: var(--maya-blue) }
.candidate.marked { border-color: var(--graphite); background: var(--slip); box-shadow: 0 2px 0 var(--graphite) }
.marked span { border-radius: 1rem; background: var(--graphite); color: white; font-style: italic }
.candidate.chosen { border-color: var(--dark-blue); background: var(--maya-blue); color: white; box-shadow: 0 2px 0 var(--dark-blue) }

/* On a narrow screen the chisel stays at the bottom, within reach of any digit. */
@media (width < 66rem) {
  .chisel { position: sticky; bottom: 0; z-index: 3; order: 1; gap: 0.3rem 0.6rem; padding: 0.5rem; box-shadow: 0 -0.3rem 1rem #0009 }
  .close-up { width: 4.8rem; padding: 0.15rem }
  .caption h2 { font-size: 0.95rem }
  .caption p { margin: 0; font-size: 0.8rem; line-height: 1.2 }
  .prompt { display: none }
  .pencilling { outline-offset: -3px }
  .candidates { gap: 0.25rem 0.15rem; margin-top: 0 }
  .candidate { min-height: 2.75rem; padding-inline: 0.05rem }
}

/* On a phone held sideways it stays beside the stone, with its carvings in rows of five. */
@media (30rem <= width < 66rem) and (height < 30rem) {
  .chisel { grid-area: 1 / 2 / -1; top: 0.4rem; bottom: auto; gap: 0.2rem 0.4rem }
  .close-up { grid-row: auto; width: 3.8rem }
  .caption { display: contents }
  .caption h2 { font-size: 0.85rem; line-height: 1.1 }
  .caption p { grid-area: 2 / 1 / 3 / -1; align-content: center; min-height: 2lh }
  .pencil { grid-column: 1 / -1 }
  .pencil label, .pencil button { flex: auto; justify-content: center; height: 1.7rem; padding-inline: 0.3rem }
  .candidates { grid-template-columns: repeat(5, 1fr); grid-auto-rows: min(3.2rem, (100svh - 12.6rem) / 4); gap: 0.2rem }
  .candidate { grid-template-rows: minmax(0, 1fr) auto; min-height: 0; padding-block: 0.05rem; line-height: 1 }
  .candidate :global(svg) { height: 100% }
}
