<svg xmlns="http://www.w3.org/2000/svg" width="420" height="420">
  <filter id="grain" x="0" y="0" width="1" height="1">
    <feTurbulence type="fractalNoise" baseFrequency="0.7" numOctaves="3" stitchTiles="stitch"/>
    <feColorMatrix values="0 0 0 0 0.25  0 0 0 0 0.18  0 0 0 0 0.08  0.7 0 0 0 -0.3"/>
  </filter>
  <filter id="stains" x="0" y="0" width="1" height="1">
    <feTurbulence type="fractalNoise" baseFrequency="0.016 0.007" numOctaves="5" stitchTiles="stitch"/>
    <feColorMatrix values="0 0 0 0 0.3  0 0 0 0 0.26  0 0 0 0 0.14  0.6 0 0 0 -0.26"/>
  </filter>
  <rect width="420" height="420" filter="url(#stains)"/>
  <rect width="420" height="420" filter="url(#grain)"/>
</svg>
