// Where the arrow keys lead among the worn digits.
import ./grid { Spot }

pub table Direction | x: Int | y: Int {
  left              | -1     | 0
  right             | 1      | 0
  up                | 0      | -1
  down              | 0      | 1
}

// How far down the stone a spot is, counted in faces.
fn depth(spot: Spot) -> Int { spot.row * 3 + 2 - spot.place }

// The nearest spot that way, where one that's straight ahead beats any that's off to the side.
pub fn neighbor(spots: [Spot], from: Spot, direction: Direction) -> Spot? {
  spots
    .filter(spot => offset(from, spot, direction).1 > 0)
    .min_by(spot => offset(from, spot, direction))
}

// How far a spot is to the side, and how far ahead.
fn offset(from: Spot, to: Spot, direction: Direction) -> (Int, Int) {
  (across, down) = (to.column - from.column, depth(to) - depth(from))
  aside = across * direction.y + down * direction.x
  (aside.abs(), across * direction.x + down * direction.y)
}

// A worn digit is nearer to another if it's fewer columns away, or as many but less far up or down.
spec fn distance(from: Spot, to: Spot) -> Int {
  100 * (to.column - from.column).abs() + (3 * (to.row - from.row) - (to.place - from.place)).abs()
}

// Some arrow always leads nearer to any other worn digit, so a run of them reaches it.
pub proof fn arrows_reach_every_digit(spots: List<Spot>, from: Spot, to: Spot) {
  require spots.has(from), spots.has(to), from != to
  claim any direction: Direction {
    neighbor(spots, from, direction) is some(next)
      and spots.has(next)
      and distance(next, to) < distance(from, to)
  }
}
