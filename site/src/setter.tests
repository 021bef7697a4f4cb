import ./carving { Digit }
import ./deduction { is_deducible }
import ./grid { Spot, Table }
import ./samples { all_but, ones, small_entries }
import ./stone { Stone }

fn entry_choices(stone: Stone, row: Index, column: Index) -> List<Digit> {
  stone.candidates(ones(row, column))
}

// Counts the answers to a two-row stone of one-place entries by trying them all, with no deduction.
fn count_answers(stone: Stone) -> Int {
  var answers = 0
  for top in possible_rows(stone, 0) {
    for next in possible_rows(stone, 1) {
      table = Table.totaling([top[0], top[1], top[2], next[0], next[1], next[2], 0, 0, 0])
      if all_spots.all(spot => stone.allows(spot, table.digit(spot))) { answers += 1 }
    }
  }

  answers
}

fn possible_rows(stone: Stone, row: Index) -> List<[Entry; 3]> {
  var rows = List<[Entry; 3]>()
  for a in entry_choices(stone, row, 0) {
    for b in entry_choices(stone, row, 1) {
      for c in entry_choices(stone, row, 2) {
        if stone.allows(ones(row, grid.totals), (a + b + c) % 20) { rows.push([a, b, c]) }
      }
    }
  }

  rows
}

test "trying every table finds just one answer" {
  grade = each(Grade.step, Grade.lintel)
  number = each(1..=10)
  expect count_answers(set(grade, number).stone) == 1
}

test "a stone is well worn, and each worn digit is in doubt" {
  grade = each(Grade.all)
  number = each(1, 2, 3, 500, 7999)
  stone = set(grade, number).stone
  worn = stone.worn_spots()
  expect grade.worn * 2 / 3 <= worn.size <= grade.worn
  expect worn.all(spot => stone.candidates(spot).size > 1)
  expect is_deducible(stone, grade.most_open)
}

test "nothing is carved outside the grade's rows, columns and places" {
  grade = each(Grade.all)
  number = each(1..=5)
  stone = set(grade, number).stone
  for spot in all_spots.filter(spot => stone.is_carved(spot)) {
    expect spot.row < grade.rows or spot.row == grid.totals
    expect spot.column < grade.columns or spot.column == grid.totals
    expect spot.place < grade.places
  }
}

test "the setter stops at the chip that would leave two answers" {
  var puzzle = Puzzle(small_entries, 4)
  for (row, column) in [(0, 0), (0, 1), (1, 0)] {
    expect puzzle.chip(ones(row, column), all_patches)
  }

  last = ones(1, 1)
  expect count_answers(puzzle.stone.chipped(last, all_patches)) > 1
  expect not puzzle.chip(last, all_patches)
  expect not puzzle.stone.is_worn(last)
}

test "the setter stops at the chip that would leave one answer, but only for a guesser" {
  // The 6 could be an 8. That would make the 5 a 7, which it can't be, but no one sum says so.
  var puzzle = Puzzle(small_entries, 4)
  expect puzzle.chip(ones(0, 1), all_patches) and puzzle.chip(ones(1, 0), all_patches)
  expect puzzle.chip(ones(0, 0), all_but(10))

  lost = all_but(9)
  expect count_answers(puzzle.stone.chipped(ones(1, 1), lost)) == 1
  expect not puzzle.chip(ones(1, 1), lost)
}

test "a chip that leaves its digit in no doubt isn't made, since no hint would fill it in" {
  var puzzle = Puzzle(small_entries, 4)
  expect not puzzle.chip(ones(0, 0), [0])
  expect puzzle.stone.worn_spots().is_empty()
}

// Takes in every digit of the table, and every patch that's lost.
fn fingerprint(puzzle: Puzzle) -> Int {
  var print = 0
  for spot in all_spots {
    print = (print * 31 + puzzle.original.digit(spot)) % 999_983
    face = puzzle.stone.face(spot) else continue
    for motif in face.patches { print = (print * 31 + Int(motif is none)) % 999_983 }
  }

  print
}

// Links and saved games only name a stone. These prints record what the setter made, so if they
// change, then so have people's stones.
test "a stone keeps every patch that it was first released with" {
  (grade, prints) = each(
    (Grade.step, [412068, 496023, 696079, 374754, 499690]),
    (Grade.lintel, [517166, 717574, 827770, 74521, 353208]),
    (Grade.altar, [866491, 600796, 228767, 54557, 481899]),
    (Grade.stela, [208119, 22233, 14870, 969890, 677652]),
  )

  expect [1, 2, 31, 500, 7999].map(number => fingerprint(set(grade, number))) == prints
}
