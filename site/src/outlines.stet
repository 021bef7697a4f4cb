// The shapes that draw a face. They come from its surviving patches alone, so the picture shows
// just what the rules know.
import random
import ./carving { Face, Mark, all_patches, patches_per_tier, tiers }

const patch_width = 14.0
const patch_height = 15.0

pub data Point { x: F64, y: F64 }
pub data Bar { x: F64, y: F64, width: F64 }

pub const dot_radius = 5.9
pub const bar_height = 10.5

// SVG counts downward from the top, and tiers count upward.
fn point(across: F64, tier: F64) -> Point {
  Point { x: across * patch_width, y: (F64(tiers) - tier) * patch_height }
}

fn mark(face: Face, across: Int, tier: Int) -> Mark? {
  face.marks[tier.clamp(0, tiers - 1) * patches_per_tier + across.clamp(0, patches_per_tier - 1)]
}

pub fn center(patch: Int) -> Point {
  point(F64(patch % patches_per_tier) + 0.5, F64(patch / patches_per_tier) + 0.5)
}

pub fn dots(face: Face) -> List<Point> {
  all_patches.filter(patch => face.marks[patch] == :dot).map(patch => center(patch))
}

pub fn has_shell(face: Face) -> Bool { face.marks.any(mark => mark == :shell) }

// Each unbroken length of bar. A broken end runs on a little, to be hidden under the chip's edge.
pub fn bars(face: Face) -> List<Bar> {
  var found = List<Bar>()
  for tier in 0..tiers {
    var start = 0
    for end in 0..=patches_per_tier {
      if end < patches_per_tier and mark(face, end, tier) == :bar { continue }
      if end > start {
        left = point(F64(start) - if start == 0 { 0.0 } else { 0.25 }, F64(tier) + 0.5)
        right = F64(end) + if end == patches_per_tier { 0.0 } else { 0.25 }
        found.push(Bar {
          x: left.x,
          y: left.y - bar_height / 2.0,
          width: right * patch_width - left.x,
        })
      }

      start = end + 1
    }
  }

  found
}

// The lost stone, as an SVG path with a piece for each patch. Neighbors share their corners, so the
// pieces join into one ragged scar.
pub fn scar(face: Face, seed: Int) -> Text {
  var path = ""
  for patch in all_patches {
    if face.marks[patch] is not none { continue }
    (across, tier) = (patch % patches_per_tier, patch / patches_per_tier)
    corners = [(across, tier), (across + 1, tier), (across + 1, tier + 1), (across, tier + 1)]
    points = corners.map(((x, y)) => ragged_corner(face, x, y, seed))
    path.add("M" + points.map(at => "{at.x.to_fixed(1)} {at.y.to_fixed(1)}").join("L") + "Z")
  }

  path
}

// Where a scar's edge turns, the corner is cut across, so that it doesn't look like a staircase.
fn ragged_corner(face: Face, across: Int, tier: Int, seed: Int) -> Point {
  var lost = 0, pull_x = 0.0, pull_y = 0.0
  for (left, below) in [(0, 0), (0, 1), (1, 0), (1, 1)] {
    if mark(face, across - left, tier - below) is none {
      lost += 1
      pull_x += 0.5 - F64(left)
      pull_y += 0.5 - F64(below)
    }
  }

  var rng = random.stream(seed, tier * 8 + across)
  bevel = match lost {
    1 => 0.36
    3 => -0.36
    else => 0.0
  }

  x = F64(across) + bevel * pull_x + (rng.float() - 0.5) * 0.22
  y = F64(tier) + bevel * pull_y + (rng.float() - 0.5) * 0.16
  point(x + overhang(across, patches_per_tier, rng.float()), y + overhang(tier, tiers, rng.float()))
}

// A scar that reaches the rim of its face spills over it.
fn overhang(position: Int, last: Int, chance: F64) -> F64 {
  if position == 0 {
    -0.15 - 0.3 * chance
  } else if position == last {
    0.15 + 0.3 * chance
  } else {
    0.0
  }
}
