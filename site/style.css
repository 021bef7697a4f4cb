@import "stet/look";

@palette { color: #17808c; gray: warm }

:root {
  --font-heading: "Iowan Old Style", "Palatino Linotype", Palatino, "Book Antiqua", Georgia, "Liberation Serif", serif;
  --maya-blue: #0f7f92;
  --cinnabar: #b5341c;
  --gold: #f0c268;
  --limestone: url(./limestone.svg), linear-gradient(150deg, #e6d8b6, #d3c29a 55%, #bba97f);
}

body { background: linear-gradient(#0b1a22, #12302e 60%, #0c1d16) fixed }
