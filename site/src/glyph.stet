// Draws one digit, whole or worn.
import ./carving { Digit, Face, all_patches }
import ./outlines

// Every drawing has this frame. A face is 98 units by 60, and the margin round it is for a scar
// that spills over its rim, and for shadows.
data Frame { x: Int, y: Int, width: Int, height: Int }

const frame = Frame { x: -8, y: -7, width: 114, height: 74 }
const view_box = "{frame.x} {frame.y} {frame.width} {frame.height}"

pub view Glyph(digit: Digit) {
  <svg class="glyph" viewBox={view_box} aria-hidden="true">
    <Motifs face={Face.carved(digit)}/>
  </svg>
}

// A face in relief. Once it has been recarved, its scar is filled and the new motifs show in blue.
pub view Relief(face: Face, seed: Int, recarved: Digit? = none) {
  <svg class="glyph" viewBox={view_box} aria-hidden="true">
    if recarved is some(digit) {
      <path class="plaster" d={outlines.scar(face, seed)} filter="url(#plaster)"/>
      <g filter="url(#raised)">
        <g class="recarved" key={digit}><Motifs face={Face.carved(digit)}/></g>
        <g class="surviving"><Motifs face={face}/></g>
      </g>
    } else {
      <g class="surviving" filter="url(#raised)"><Shell face={face}/></g>
      if face.is_worn() {
        <path class="scar" d={outlines.scar(face, seed)} filter="url(#hollow)"/>
      }
      // Dots and bars are told apart by their shapes, so the scar's ragged edge mustn't cover them.
      <g class="surviving" filter="url(#raised)"><BarsAndDots face={face}/></g>
    }
  </svg>
}

// Lays a digit's outline over a relief, and crosses the patches where the two disagree.
pub view Clashes(face: Face, digit: Digit) {
  <svg class="glyph clashes" viewBox={view_box} aria-hidden="true">
    <g class="tracing"><Motifs face={Face.carved(digit)}/></g>
    for patch in all_patches if face.clashes_at(patch, digit) {
      middle = outlines.center(patch)
      cross = "M{middle.x - 3.5} {middle.y - 3.5}l7 7m0 -7l-7 7"
      <path class="halo" d={cross}/>
      <path class="clash" d={cross}/>
    }
  </svg>
}

view Motifs(face: Face) {
  <Shell face={face}/>
  <BarsAndDots face={face}/>
}

view Shell(face: Face) {
  if outlines.has_shell(face) {
    <path class="shell-outline" d="M16 45C20 27 78 27 82 45C78 63 20 63 16 45Z"/>
    <path class="shell-ribs" d="M17 45Q49 51 81 45M36 33Q33 40 36 47M49 32V48M62 33Q65 40 62 47"/>
  }
}

view BarsAndDots(face: Face) {
  for i, bar in outlines.bars(face) key i { <path class="bar" d={bar.path()}/> }
  for i, dot in outlines.dots(face) key i {
    <circle class="dot" cx={dot.x} cy={dot.y} r={outlines.dot_radius}/>
  }
}

// The lighting that every relief shares. Draw it once on the page.
pub view Lighting() {
  <svg class="definitions" aria-hidden="true">
    <Filter id="raised">
      <feDropShadow
        dx="-0.7"
        dy="-0.8"
        stdDeviation="0.2"
        flood-color="#fff8e4"
        flood-opacity="0.8"
      />
      <feDropShadow dx="1.2" dy="1.6" stdDeviation="0.7" flood-color="#2a1708" flood-opacity="0.6"/>
    </Filter>
    <Filter id="plaster">
      <feTurbulence type="fractalNoise" baseFrequency="0.16" numOctaves="3" result="grain"/>
      <feDisplacementMap
        in="SourceGraphic"
        in2="grain"
        scale="4"
        xChannelSelector="R"
        yChannelSelector="G"
      />
    </Filter>
    <Filter id="hollow" color-interpolation-filters="sRGB">
      <feTurbulence type="fractalNoise" baseFrequency="0.16" numOctaves="3" result="grain"/>
      <feDisplacementMap
        in="SourceGraphic"
        in2="grain"
        scale="4"
        xChannelSelector="R"
        yChannelSelector="G"
        result="hole"
      />
      <feDiffuseLighting in="grain" surfaceScale="1.6" diffuseConstant="1.2" result="rough">
        <feDistantLight azimuth="225" elevation="52"/>
      </feDiffuseLighting>
      <feComposite in="rough" in2="hole" operator="arithmetic" k1="1" result="floor"/>
      <feOffset in="hole" dx="2" dy="2.6"/>
      <feGaussianBlur stdDeviation="1.2" result="lit"/>
      <feFlood flood-color="#1d1408" flood-opacity="0.7"/>
      <feComposite in2="lit" operator="out"/>
      <feComposite in2="floor" operator="atop"/>
      <feDropShadow dx="0.7" dy="0.9" stdDeviation="0.2" flood-color="#fff8e4" flood-opacity="0.8"/>
    </Filter>
  </svg>
}

// A filter that covers the whole frame.
view Filter(children: view(), ...filter) {
  <filter
    filterUnits="userSpaceOnUse"
    x={frame.x}
    y={frame.y}
    width={frame.width}
    height={frame.height}
    ...
  >
    children()
  </filter>
}
