.notebook { display: grid; grid-template-columns: repeat(auto-fit, minmax(min(18rem, 100%), 1fr)); gap: 0.6rem 1.2rem }

.addition {
  display: grid;
  grid-template-columns: 2.1rem 1.9rem 1fr repeat(calc(var(--numerals) - 1), 0.75rem 1fr) 1.3rem;
  align-content: start;
  font-variant-numeric: tabular-nums;
}

/* A heading is as tall without its button, so the figures stay put as that comes and goes. */
.heading { grid-column: 1 / -1; display: flex; gap: 0.4rem; align-items: center; justify-content: space-between; height: 1.7rem; margin-bottom: 0.15rem }
.heading h2 { display: flex; gap: 0.4rem; align-items: center; font-size: 1rem }
.heading button { height: 100% }
.misfit { grid-column: 1 / -1; margin: 0; color: var(--cinnabar); font-size: 0.85rem; font-weight: 600; line-height: 1.3 }

.figures {
  grid-column: 1 / -1;
  display: grid;
  grid-template-columns: subgrid;
  place-items: center;
  min-height: 2.5rem;
  border-radius: 0.4rem;
}

.current { background: #e0c99160 }
.hinted { background: #f0c268a0; box-shadow: 0 0 0 1.5px var(--dark-gold) }
.whole { min-height: 2rem; margin-top: 0.15rem; border-top: 1px solid var(--ruled-line); border-radius: 0; color: var(--faded-ink) }
.whole .caption { grid-column: span 2 }
.caption { justify-self: start; padding-left: 0.2rem; color: var(--faded-ink); font-size: 0.72rem }
.sign, .uncarved { color: #7b6b4d; font-size: 0.75rem }

.figure { display: grid; place-items: center; width: 100%; max-width: 3.2rem; height: 2.1rem; font-size: 1.1rem; font-weight: 600; text-align: center }
button.figure { padding: 0; border: 1px solid var(--ruled-line); border-radius: 0.35rem; background: var(--fresh-paper); color: #0b6a7a }
button.open { background: #e3d8bf; color: #4d402b; font-size: 0.72rem; line-height: 1.05 }

/* A player's own list is never cut short, so its row grows to hold it. */
button.pencilled { height: auto; min-height: 2.1rem; margin-block: 0.2rem; border-color: var(--graphite); background: var(--slip); color: var(--graphite); font-style: italic }
button.figure[aria-pressed="true"] { border-color: var(--maya-blue); box-shadow: 0 0 0 2px var(--maya-blue) }

.carry { width: 1.65rem; height: 1.65rem; padding: 0; border: 1.5px dashed #a5652a; border-radius: 50%; font-size: 0.78rem; font-weight: 700; text-align: center }
.carry:hover { background: #f0c26880 }
.carry.noted { border-style: solid; background: var(--gold) }

.tick { display: grid; place-items: center; width: 1.05rem; height: 1.05rem; border-radius: 50%; color: white }
.tick :global(svg) { width: 72%; height: 72%; stroke-width: 4 }
.exact { background: #2c7f4f }
.wrong { background: #c62d14 }
