// Invents a table, carves it, and chips it. The same grade and number always give the same stone.
import random { Rng }
import ./carving { Face, Patch, all_patches, patches_per_tier, tiers }
import ./grid { Entry, Index, Line, Place, Spot, Table, all_spots }
import ./puzzle { Puzzle }
import ./stone { is_significant }

// `places` is the height of a total. `worn` is how many digits the setter tries to wear, and
// `most_open` is how many of them a player may have to weigh in one place of one sum.
pub table Grade | title: Str | rows: Int | columns: Int | places: Int | worn: Int | most_open: Int {
  step          | "Step"     | 2         | 2            | 2           | 6         | 1
  lintel        | "Lintel"   | 2         | 3            | 2           | 13        | 2
  altar         | "Altar"    | 2         | 3            | 3           | 21        | 2
  stela         | "Stela"    | 3         | 3            | 3           | 31        | 3
}

pub fn Grade.row_indexes(self) -> List<Index> { with_totals(@rows) }
pub fn Grade.column_indexes(self) -> List<Index> { with_totals(@columns) }
pub fn Grade.places_from_top(self) -> List<Place> { grid.all_places[..@places].reversed() }

pub fn Grade.indexes_along(self, line: Line) -> List<Index> {
  if line is :row(_) { @column_indexes() } else { @row_indexes() }
}

pub spec fn Grade.has_room_for(self, spot: Spot) -> Bool {
  (spot.row < @rows or spot.row == grid.totals)
    and (spot.column < @columns or spot.column == grid.totals)
    and spot.place < @places
}

fn with_totals(count: Int) -> List<Index> {
  grid.all_indexes.filter(index => index < count or index == grid.totals)
}

// The stones of a grade are numbered as far as three places can count.
pub type StoneNumber = Int where 1 <= it <= 7999

// A digit keeps at least this many patches, so that there is always something to look at.
const fewest_patches = 5

// Left to chance, most chips say little more than "five or over". So each digit is dealt one of
// these as the number of candidates to aim for, and many keep a telling dot.
const doubt_targets = [2, 2, 3, 4, 5, 9, 10, 16]

const chips_to_sketch = 80
const chips_to_try = 4

pub fn set(grade: Grade, number: StoneNumber) -> Puzzle {
  claim terminates
  claim never panics
  claim result.most_open == grade.most_open

  // The page draws only the grade's rows, columns and places, so nothing may be carved elsewhere.
  claim every spot: Spot {
    if result.stone.is_carved(spot) { grade.has_room_for(spot) }
  }

  var rng = random.stream(number, Int(grade))
  entries = invent_entries(grade, edit rng)
  var puzzle = Puzzle(entries, grade.most_open)
  prove every spot: Spot {
    if is_significant(puzzle.original, spot) { grade.has_room_for(spot) }
  } by {
    totals_fit(grade, entries, spot)
  }

  var spots = all_spots.filter(spot => puzzle.stone.is_carved(spot))
  rng.shuffle(edit spots)

  var worn = 0
  for spot in spots {
    invariant every other in spots { puzzle.stone.is_carved(other) }

    face = puzzle.stone.face(spot) else panic("a chip should leave every face in place")
    for lost in telling_chips(face, edit rng) {
      if puzzle.chip(spot, lost) {
        worn += 1
        break
      }
    }

    if worn == grade.worn { break }
  }

  puzzle
}

spec fn are_in_grade(grade: Grade, entries: [Entry; 9]) -> Bool {
  every at, entry in entries {
    entry == 0
      or (at / 3 < grade.rows and at % 3 < grade.columns and (grade.places == 3 or entry < 20))
  }
}

proof fn totals_fit(grade: Grade, entries: [Entry; 9], spot: Spot) {
  require are_in_grade(grade, entries), is_significant(Table.totaling(entries), spot)
  claim grade.has_room_for(spot)

  table = Table.totaling(entries)
  prove table.adds_up(:row(0))
    and table.adds_up(:row(1))
    and table.adds_up(:row(2))
    and table.adds_up(:column(spot.column))
  numeral = table.numeral(:row(spot.row), spot.column)
  prove numeral >= grid.place_values[spot.place]
  prove every row in 0..3 {
    if row >= grade.rows { table.numeral(:row(row), spot.column) == 0 }
  }

  prove every row in 0..3 {
    if grade.columns <= spot.column < 3 { table.numeral(:row(row), spot.column) == 0 }
  }

  prove every row in 0..3 {
    if grade.places == 2 { table.numeral(:row(row), spot.column) < 60 }
  }
}

fn invent_entries(grade: Grade, edit rng: Rng) -> [Entry; 9] {
  claim are_in_grade(grade, result)

  var entries: [Entry; 9] = [0; 9]
  for row in 0..grade.rows {
    for column in 0..grade.columns {
      entries[row * 3 + column] = if grade.places == 2 {
        rng.between(3, 19)
      } else {
        rng.between(20, 399)
      }
    }
  }

  entries
}

// A few chips that would leave this digit in doubt, with the best first.
fn telling_chips(face: Face, edit rng: Rng) -> List<List<Patch>> {
  target = doubt_targets[rng.below(doubt_targets.size)]
  var chips = List<((Int, Int), List<Patch>)>()
  for _ in 0..chips_to_sketch {
    lost = random_bite(edit rng) + random_bite(edit rng)
    if rank(face.without(lost), target) is some(merit) { chips.push((merit, lost)) }
  }

  chips.sort_by(chip => chip.0)
  chips.truncate(chips_to_try)
  chips.map(chip => chip.1)
}

// Lower is better: near the target, with some dot or bar left to see, and then with less stone
// lost. It's none for a face that's no use in a puzzle.
fn rank(left: Face, target: Int) -> (Int, Int)? {
  doubt = left.candidates().size
  surviving = left.patches.count(motif => motif is not none)
  if doubt == 1 or surviving < fewest_patches { return none }
  is_blank = left.patches.all(motif => motif is none or motif == :bare)
  ((doubt - target).abs() + if is_blank { 5 } else { 0 }, -surviving)
}

// Stone flakes from its edges, so a bite is round, with its center on the face's rim.
fn random_bite(edit rng: Rng) -> List<Patch> {
  (width, height) = (patches_per_tier - 1, tiers - 1)
  (x, y) = if rng.below(2) == 0 {
    (rng.between(0, width), height * rng.below(2))
  } else {
    (width * rng.below(2), rng.between(0, height))
  }

  radius_squared = rng.between(3, 18)
  all_patches.filter(patch => {
    (across, up) = (patch % patches_per_tier - x, patch / patches_per_tier - y)
    across * across + 2 * up * up <= radius_squared
  })
}
