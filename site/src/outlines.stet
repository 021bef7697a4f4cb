// The shapes that draw a face. They come from its surviving patches alone, so the picture shows
// just what the rules know.
import random
import ./carving { Face, Motif, all_patches, patches_per_tier, tiers }

const patch_width = 14.0
const patch_height = 15.0
const face_width = F64(patches_per_tier) * patch_width

pub data Point { x: F64, y: F64 }
pub data Bar { x: F64, y: F64, width: F64 }

pub const dot_radius = 5.9
pub const bar_height = 10.5

// SVG counts downward from the top, and tiers count upward.
fn point(across: F64, tier: F64) -> Point {
  Point { x: across * patch_width, y: (F64(tiers) - tier) * patch_height }
}

fn surviving(face: Face, across: Int, tier: Int) -> Motif? {
  face.patches[tier.clamp(0, tiers - 1) * patches_per_tier + across.clamp(0, patches_per_tier - 1)]
}

pub fn center(patch: Int) -> Point {
  point(F64(patch % patches_per_tier) + 0.5, F64(patch / patches_per_tier) + 0.5)
}

pub fn dots(face: Face) -> List<Point> {
  all_patches.filter(patch => face.patches[patch] == :dot).map(patch => center(patch))
}

pub fn has_shell(face: Face) -> Bool { face.patches.any(motif => motif == :shell) }

// One patch of bar is no longer than a dot is wide. So a broken end juts this far into the scar,
// which is short of the lost patch's middle.
const broken_end = 6.5

// Each unbroken length of bar.
pub fn bars(face: Face) -> List<Bar> {
  var found = List<Bar>()
  for tier in 0..tiers {
    var start = 0
    for end in 0..=patches_per_tier {
      if end < patches_per_tier and surviving(face, end, tier) == :bar { continue }
      if end > start {
        middle = point(F64(start), F64(tier) + 0.5)
        left = middle.x - if start == 0 { 0.0 } else { broken_end }
        right = F64(end) * patch_width + if end == patches_per_tier { 0.0 } else { broken_end }
        found.push(Bar { x: left, y: middle.y - bar_height / 2.0, width: right - left })
      }

      start = end + 1
    }
  }

  found
}

// A bar as an SVG path. An end that the carver made is rounded, and a broken one is jagged.
pub fn Bar.path(self) -> Text {
  (left, right) = (@x, @x + @width)

  // Each end is drawn bar_height tall, in the bar's last 3.5 units.
  down = if right == face_width {
    "q3.5 0 3.5 3.5v3.5q0 3.5 -3.5 3.5"
  } else {
    "h3.5l-3.5 4l2.5 2.5l-1 4h-1.5"
  }

  up = if left == 0.0 {
    "q-3.5 0 -3.5 -3.5v-3.5q0 -3.5 3.5 -3.5"
  } else {
    "h-3.5l3.5 -4l-2.5 -2.5l1 -4h1.5"
  }

  "M{left + 3.5} {@y}H{right - 3.5}{down}H{left + 3.5}{up}Z"
}

// The lost stone, as an SVG path with a piece for each patch. Neighbors share their corners, so the
// pieces join into one ragged scar.
pub fn scar(face: Face, seed: Int) -> Text {
  var path = ""
  for patch in all_patches {
    if face.patches[patch] is not none { continue }
    (across, tier) = (patch % patches_per_tier, patch / patches_per_tier)
    corners = [(across, tier), (across + 1, tier), (across + 1, tier + 1), (across, tier + 1)]
    points = corners.map(((x, y)) => ragged_corner(face, x, y, seed))
    path.add("M" + points.map(at => "{at.x.to_fixed(1)} {at.y.to_fixed(1)}").join("L") + "Z")
  }

  path
}

// Where a scar's edge turns, the corner is cut across, so that it doesn't look like a staircase.
fn ragged_corner(face: Face, across: Int, tier: Int, seed: Int) -> Point {
  var lost = 0, pull_x = 0.0, pull_y = 0.0
  for (left, below) in [(0, 0), (0, 1), (1, 0), (1, 1)] {
    if surviving(face, across - left, tier - below) is none {
      lost += 1
      pull_x += 0.5 - F64(left)
      pull_y += 0.5 - F64(below)
    }
  }

  var rng = random.stream(seed, tier * 8 + across)
  bevel = match lost {
    1 => 0.36
    3 => -0.36
    else => 0.0
  }

  x = F64(across) + bevel * pull_x + (rng.float() - 0.5) * 0.22
  y = F64(tier) + bevel * pull_y + (rng.float() - 0.5) * 0.16
  point(x + overhang(across, patches_per_tier, rng.float()), y + overhang(tier, tiers, rng.float()))
}

// A scar that reaches the rim of its face spills over it.
fn overhang(position: Int, last: Int, chance: F64) -> F64 {
  if position == 0 {
    -0.15 - 0.3 * chance
  } else if position == last {
    0.15 + 0.3 * chance
  } else {
    0.0
  }
}
