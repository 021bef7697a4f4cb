@import "stet/look";

@palette { color: #17808c; gray: warm }

:root {
  --font-heading: "Iowan Old Style", "Palatino Linotype", Palatino, "Book Antiqua", Georgia, "Liberation Serif", serif;
  --maya-blue: #0f7f92;
  --dark-blue: #0a5764;
  --cinnabar: #b5341c;
  --red-ochre: #7d3a26;
  --jade: #226b45;
  --gold: #f0c268;
  --dark-gold: #b9822a;
  --mist: #b9cdc4;
  --ink: #33281a;
  --faded-ink: #6a5c44;
  --ruled-line: #b9a988;
  --fresh-paper: #fffaf0;
  --button-edge: #a58f62;
  --groove: #6b573350;
  --graphite: #3b4252;
  --slip: #e4e9f2;
  --jungle: url(./jungle.svg);
  --limestone: url(./limestone.svg), linear-gradient(150deg, #e6d8b6, #d3c29a 55%, #bba97f);
}

/* The bench's cards are sheets of bark paper. */
.paper {
  padding: 0.9rem 1rem;
  border-radius: 0.6rem;
  background: #f5ecd7;
  color: var(--ink);
  box-shadow: inset 0 0 2.5rem #c9a96838, 0 0.5rem 1.5rem #0007;
}

.paper h2 { margin: 0; font-size: 1.2rem; letter-spacing: 0 }

/* A small button or switch on one of those cards. */
.paper-control {
  min-height: 0;
  padding: 0 0.6rem;
  border: 1px solid var(--button-edge);
  border-radius: 0.45rem;
  font-size: 0.85rem;
  font-weight: 600;
  white-space: nowrap;
}

button.paper-control { background: var(--fresh-paper) }

/* A piece of the stone, set in a card. Its drawings are stacked, or if it's layered, overlaid. */
.tablet {
  display: grid;
  border-radius: 0.7rem;
  background: var(--limestone);
  box-shadow: inset 2px 2px 4px #4a351680, 0 0 0 1px var(--groove);
}

.tablet.layered > svg { grid-area: 1 / 1 }

/* On a narrow screen the chisel covers the bottom of the window, so the focus is kept above it. */
@media (width < 66rem) {
  :root { scroll-padding-bottom: 15rem }
}

/* On a phone held sideways it's beside the stone instead, and covers nothing. */
@media (30rem <= width < 66rem) and (height < 30rem) {
  :root { --chisel-width: clamp(13rem, 37vw, 20rem); scroll-padding-block: 0.5rem }
}
