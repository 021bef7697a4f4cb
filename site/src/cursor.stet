// Where the arrow keys lead among the worn digits.
import ./grid { Spot, totals }
import ./setter { Grade }

pub table Direction | x: Int | y: Int {
  left              | -1     | 0
  right             | 1      | 0
  up                | 0      | -1
  down              | 0      | 1
}

// How far down the stone a spot is drawn, in quarters of a face. A smaller stone has fewer rows and
// places. The gap between rows counts for one quarter, and the line above the totals for another.
fn depth(grade: Grade, spot: Spot) -> Int {
  rows_above = min(spot.row, grade.rows)
  faces_above = (rows_above + 1) * grade.places - 1 - spot.place
  4 * faces_above + rows_above + if spot.row == totals { 1 } else { 0 }
}

// Up and Down keep to their column where they can. Left and Right stop in the next column that has
// a spot, at the one nearest in height, or the upper of two.
pub fn neighbor(grade: Grade, spots: [Spot], from: Spot, direction: Direction) -> Spot? {
  spots.filter(spot => offset(grade, from, spot, direction).1 > 0).min_by(spot => {
    (aside, ahead) = offset(grade, from, spot, direction)
    if direction is :up | :down { (aside, ahead, 0) } else { (ahead, aside, depth(grade, spot)) }
  })
}

// How far a spot is to the side, and how far ahead.
fn offset(grade: Grade, from: Spot, to: Spot, direction: Direction) -> (Int, Int) {
  (across, down) = (to.column - from.column, depth(grade, to) - depth(grade, from))
  aside = across * direction.y + down * direction.x
  (aside.abs(), across * direction.x + down * direction.y)
}

// A worn digit is nearer to another if it's fewer columns away, or as many but less far up or down.
spec fn distance(from: Spot, to: Spot) -> Int {
  100 * (to.column - from.column).abs() + (3 * (to.row - from.row) - (to.place - from.place)).abs()
}

// Some arrow always leads nearer to any other worn digit, so a run of them reaches it.
pub proof fn arrows_reach_every_digit(grade: Grade, spots: List<Spot>, from: Spot, to: Spot) {
  require every spot in spots { grade.has_room_for(spot) }
  require spots.has(from), spots.has(to), from != to
  claim any direction: Direction {
    neighbor(grade, spots, from, direction) is some(next)
      and spots.has(next)
      and distance(next, to) < distance(from, to)
  }
}
