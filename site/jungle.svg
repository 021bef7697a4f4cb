<svg xmlns="http://www.w3.org/2000/svg" viewBox="0 0 1600 420" preserveAspectRatio="xMidYMax slice">
  <defs>
    <path id="temple" d="M-130 0l10-34h12l9-32h12l9-30h12l8-28h12l7-26h12v-34h8l4-36h30l4 36h8v34h12l7 26h12l8 28h12l9 30h12l9 32h12l10 34z"/>
    <path id="canopy" d="M0 60q8-34 44-28q14-30 52-18q30-22 58 6q36-12 50 20q30-26 62-6q20-34 62-20q26-4 34 24q30-4 38 22v200h-400z"/>
    <path id="leaf" d="M0 0q-26-70 22-190q26 110-22 190z"/>
    <g id="plant">
      <use href="#leaf" transform="rotate(-68) scale(.8)"/>
      <use href="#leaf" transform="rotate(-40)"/>
      <use href="#leaf" transform="rotate(-14) scale(1.15)"/>
      <use href="#leaf" transform="rotate(12) scale(1.05)"/>
      <use href="#leaf" transform="rotate(38) scale(.9)"/>
      <use href="#leaf" transform="rotate(62) scale(.7)"/>
    </g>
    <g id="forest">
      <use href="#canopy"/>
      <use href="#canopy" x="399" y="10"/>
      <use href="#canopy" x="798" y="-6"/>
      <use href="#canopy" x="1197" y="6"/>
      <use href="#canopy" x="1596"/>
    </g>
  </defs>
  <g fill="#17403f">
    <use href="#temple" x="1010" y="300"/>
    <use href="#temple" transform="translate(1490 270) scale(.8)"/>
    <use href="#forest" y="200"/>
  </g>
  <use href="#forest" x="-170" y="275" fill="#102e2b"/>
  <g fill="#081a16">
    <use href="#forest" x="-60" y="360"/>
    <use href="#plant" x="40" y="430"/>
    <use href="#plant" transform="translate(760 440) scale(-.6 .6)"/>
    <use href="#plant" transform="translate(1570 440) scale(-1 1)"/>
  </g>
</svg>
