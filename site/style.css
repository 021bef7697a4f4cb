@import "stet/look";

@palette { color: #17808c; gray: warm }

:root {
  --font-heading: "Iowan Old Style", "Palatino Linotype", Palatino, "Book Antiqua", Georgia, "Liberation Serif", serif;
  --maya-blue: #0f7f92;
  --cinnabar: #b5341c;
  --gold: #f0c268;
  --graphite: #3b4252;
  --slip: #e4e9f2;
  --jungle: url(./jungle.svg);
  --limestone: url(./limestone.svg), linear-gradient(150deg, #e6d8b6, #d3c29a 55%, #bba97f);
}

/* The bench's cards are sheets of bark paper. */
.paper {
  padding: 0.9rem 1rem;
  border-radius: 0.6rem;
  background: #f5ecd7;
  color: #33281a;
  box-shadow: inset 0 0 2.5rem #c9a96838, 0 0.5rem 1.5rem #0007;
}

.paper h2 { margin: 0; font-size: 1.2rem; letter-spacing: 0 }

/* On a narrow screen the chisel covers the bottom of the window, so the focus is kept above it. */
@media (width < 66rem) {
  :root { scroll-padding-bottom: 15rem }
}

/* On a phone held sideways it's beside the stone instead, and covers nothing. */
@media (30rem <= width < 66rem) and (height < 30rem) {
  :root { --chisel-width: clamp(13rem, 37vw, 20rem); scroll-padding-block: 0.5rem }
}
