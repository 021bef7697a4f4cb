import ./deduction { UnknownNumber }
import ./samples { ones, small_puzzle }
import ./setter { Grade, StoneNumber }

fn step_for(work: Work) -> Deduction {
  some(:step(step)) = next_hint(work) else panic("there should be a step to take")
  step
}

test "the easiest step comes first" {
  var work = Work(small_puzzle())
  expect work.write(:digit(ones(1, 1)), 5)
  expect step_for(work).unknown == :digit(ones(1, 0)) and step_for(work).value == 8
}

test "a wrong digit or a wrong carry is pointed out before any step" {
  (unknown, value) = each((Unknown.digit(ones(0, 0)), 8), (Unknown.carry(:row(0), 1), 0))
  var work = Work(small_puzzle())
  expect work.write(unknown, value)
  expect next_hint(work) == :mistake(unknown)
}

// The notebook shows the two lines through the selected digit, so that has to be on the hint's
// line.
fn finish_by_hints(edit work: Work) {
  while not work.is_restored() {
    step = step_for(work)
    shown = Hint.step(step).spot_to_show(work.puzzle.stone)
    expect shown is some(spot)
      and work.puzzle.stone.is_worn(spot)
      and spot.lines().has(step.sum.line)
    expect work.written_at(step.unknown) is none
    expect work.write(step.unknown, step.value)
  }

  expect next_hint(work) is none
}

test "following the hints restores any stone, and then they stop" {
  // Lintel 31 and Altar 31 need a carry out of a place whose neighbor above has all its digits.
  var work = Work(setter.set(each(Grade.all), each(1, 2, 3, 4, 31)))
  finish_by_hints(edit work)
}

// A player writes the right value there, or else the next one that the stone allows.
data Move { unknown: UnknownNumber, is_right: Bool }

test "hints finish work that was begun in any order, mistakes and all" (
  grade: Grade,
  number: StoneNumber,
  moves: List<Move>,
) {
  set_time_limit(120s)
  var work = Work(setter.set(grade, number))
  for move in moves {
    unknown = deduction.unknown_at(move.unknown)
    right = unknown.value_in(work.puzzle.original)
    for offset in Int(not move.is_right)..20 {
      if work.write(unknown, (right + offset) % 20) { break }
    }
  }

  while next_hint(work) is some(:mistake(unknown)) {
    expect work.written_at(unknown) is some(value)
      and value != unknown.value_in(work.puzzle.original)
    work.erase(unknown)
  }

  finish_by_hints(edit work)
}

test "a mistake comes before wrong marks, and those before a lone mark, wherever each is" {
  var work = Work(small_puzzle())
  expect work.set_mark(ones(0, 0), 6, true) and work.set_mark(ones(0, 1), 19, true)
  expect work.write(:digit(ones(1, 1)), 4)
  expect next_hint(work) == :mistake(:digit(ones(1, 1)))
  work.erase(:digit(ones(1, 1)))
  expect next_hint(work) == :wrong_marks(ones(0, 1))
  expect work.set_mark(ones(0, 1), 17, true)
  expect next_hint(work) == :lone_mark(ones(0, 0), 6)
}

test "marks under a carving change no hint" {
  var plain = Work(small_puzzle()), pencilled = Work(small_puzzle())
  expect pencilled.set_mark(ones(1, 1), each(4, 5), true)
  expect plain.write(:digit(ones(1, 1)), 5) and pencilled.write(:digit(ones(1, 1)), 5)
  expect next_hint(pencilled) == next_hint(plain)
}

test "a hint about a carry shows a worn digit in the place that settles it" {
  stone = setter.set(:altar, 1).stone
  place = each(grid.all_places)
  sum = PlaceSum { line: :row(0), place }
  shown = Hint.step(Deduction { sum, unknown: :carry(:row(0), max(place, 1)), value: 1 })
    .spot_to_show(stone)
  expect shown is some(spot) and spot.row == 0 and spot.place == place and stone.is_worn(spot)
}

test "an Altar's hint weighs two doubtful digits at most, even where three would settle one" {
  work = Work(setter.set(:altar, 1525))
  expect work.options().open_digits(step_for(work).sum) <= 2
}
