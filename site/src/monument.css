.monument {
  /* This is the shape of the drawing's frame, in glyph.stet. */
  --face-aspect: 1.54;

  /* A face is as large as the window's height and width both allow. */
  --room-across: clamp(23rem, 100vw - 58rem, 25rem);
  --fit-down: max(2.5rem, (100dvh - 19rem) / var(--faces-high));
  --fit-across: calc(var(--room-across) / var(--faces-wide) / var(--face-aspect));
  --face-height: min(var(--fit-down), var(--fit-across), 4.6rem);
  --face-width: calc(var(--face-height) * var(--face-aspect));
  --gap: clamp(0.5rem, 1.4vw, 1.1rem);
  --cut: #5b4a31;
  --lit-edge: drop-shadow(1px 1px 0 #fff6ddc0);

  position: relative;
  display: grid;
  gap: 0.55rem;
  width: fit-content;
  margin-inline: auto;
  padding: 1rem clamp(0.4rem, 1.5vw, 1.2rem) 1.4rem;
  color: var(--cut);
  border-radius: 46% 43% 7px 10px / 4.6rem 4.2rem 7px 10px;
  background:
    radial-gradient(40% 14% at 0% 100%, #4d6b2fa0, transparent),
    radial-gradient(30% 10% at 100% 100%, #4d6b2f90, transparent),
    radial-gradient(22% 12% at 96% 6%, #6d7d4560, transparent),
    var(--limestone);
  box-shadow:
    inset 3px 3px 3px #fff6dd90, inset -6px -4px 9px #3a280f80,
    9px 3px 0 #6c5c40, 10px 4px 0 #40351f, 0 1.5rem 4rem #000a, 0 0 9rem #f5c56a22;
}

@media (width < 66rem) {
  .monument {
    --room-across: calc(min(100vw, 41rem) - 7rem - var(--faces-wide) * var(--gap) - 3vw);
    --fit-down: max(2.5rem, (100svh - 30rem) / var(--faces-high));
  }
}

.step { --faces-high: 6; --faces-wide: 3 }
.lintel { --faces-high: 6; --faces-wide: 4 }
.altar { --faces-high: 9; --faces-wide: 4 }
.stela { --faces-high: 12; --faces-wide: 4 }

.crest {
  height: 2.9rem;
  margin-inline: auto;
  fill: none;
  stroke: var(--ornament, #8b7650);
  stroke-width: 3;
  stroke-linejoin: round;
  stroke-linecap: round;
  filter: var(--lit-edge);
  transition: stroke 1.2s;
}

/* On a phone held sideways the stone shares the width with the chisel, and its crest is lower. */
@media (30rem <= width < 66rem) and (height < 30rem) {
  .monument {
    --room-across: calc(100vw - var(--chisel-width) - 7.7rem - var(--faces-wide) * var(--gap) - 3vw);
    padding-top: 0.6rem;
    border-radius: 46% 43% 7px 10px / 2.8rem 2.5rem 7px 10px;
  }

  .crest { height: 1.7rem }
}

.tier {
  display: grid;
  grid-template-columns: 2.9rem repeat(var(--faces-wide), var(--face-width)) 1.7rem;
  column-gap: var(--gap);
}

/* A double line is cut above the totals, as under any sum. */
.tier.totals { padding-top: 0.55rem; border-top: 4px double #7d6a48 }

.label {
  font: 700 min(0.68rem, 3vw) / 1.1 var(--font-heading);
  letter-spacing: 0.06em;
  text-align: center;
  text-transform: uppercase;
  text-shadow: 1px 1px 0 #fff6dda0;
}

.town { display: grid; gap: 0.25rem; place-content: center; justify-items: center }
.town :global(svg) { width: 1.9rem; height: 1.9rem; filter: var(--lit-edge) }
.place-values { display: grid; align-items: center; margin-left: -0.3rem; letter-spacing: 0; text-align: left }

.numeral {
  position: relative;
  border-radius: 0.8rem;
  background: #fff8e030;
  box-shadow: inset 2px 2px 4px #4a351680, inset -1px -1px 1px #fff6ddb0, 0 0 0 1px #6b573340;
}

.numeral.total { background: #b9803a30 }

/* A plus stands between the numerals of a row, and an equals sign before their total. */
.numeral + .numeral::before {
  content: "+";
  position: absolute;
  top: 50%;
  right: 100%;
  width: var(--gap);
  font: 700 var(--gap) / 0 var(--font-sans);
  text-align: center;
}

.numeral.row-total::before { content: "=" }

.seal { position: absolute; z-index: 2; top: 100%; left: 50%; translate: -50% -15%; filter: drop-shadow(0 1px 1px #0008) }
.seal.across { top: 0.6rem; left: 100%; translate: -50% -50% }

.face { position: relative; display: block; width: 100%; height: var(--face-height); padding: 4% 5% }
.face + .face { box-shadow: 0 -1px 0 #6b573338, inset 0 1px 0 #fff6dd70 }

.worn { border-radius: 0.5rem; cursor: pointer }
.worn:hover { background: #fff8e070 }
.worn[aria-pressed="true"] { z-index: 1; background: #fff8e090; box-shadow: 0 0 0 3px var(--maya-blue), 0 0 1rem 4px #7fe3eea0 }
.worn:focus-visible { outline: 2px solid white; outline-offset: 3px }

.slip {
  position: absolute;
  z-index: 1;
  top: 1px;
  left: 50%;
  display: grid;
  place-items: center;
  min-width: 40%;
  height: min(32%, 1.1rem);
  padding-inline: 0.15em;
  translate: -50%;
  border-radius: 0.25em;
  background: var(--slip);
  color: var(--graphite);
  font: italic 700 min(var(--face-height) * 0.31, 0.9rem) / 1 var(--font-sans);
  white-space: nowrap;
  box-shadow: 0 0 0 0.5px var(--graphite);
}

.slip :global(svg) { width: 1em; height: 1em; stroke-width: 3 }

/* The face draws back to make room for its slip. */
.slip + :global(.glyph) { scale: 0.74; transform-origin: 50% 108% }

.blank { display: grid; place-items: center; color: var(--ornament, #9c8860); transition: color 1.2s }
.blank :global(svg) { width: auto; height: calc(var(--face-height) * 0.52); filter: var(--lit-edge) }

/* A restored stone gets its paint back, and catches the sun. */
.restored { --old-paint: var(--cinnabar); --new-paint: var(--cinnabar); --plaster: #fff8e050; --ornament: var(--maya-blue) }
.restored .numeral { background: #fff6dca0; box-shadow: inset 2px 2px 4px #4a351660, 0 0 0 2.5px var(--maya-blue) }
.restored .numeral.total { background: #f3c25fb0 }
.restored .town { color: var(--jade) }

.restored::after {
  content: "";
  position: absolute;
  inset: 0;
  border-radius: inherit;
  background: linear-gradient(115deg, transparent 40%, #fffbe8c0 50%, transparent 60%) 0 / 300% no-repeat;
  box-shadow: 0 0 7rem #f5c56a70;
  pointer-events: none;
}

@media (prefers-reduced-motion: no-preference) {
  .numeral { transition: background 1.2s, box-shadow 1.2s }
  .restored::after { animation: sunlight 1.8s ease-in-out }
}

@keyframes sunlight {
  from { background-position: 100%; box-shadow: none }
}
