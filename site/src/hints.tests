import random
import ./deduction { UnknownNumber }
import ./samples { ones, small_puzzle }
import ./setter { Grade, StoneNumber }

fn step_for(work: Work) -> Deduction {
  some(:step(step)) = next_hint(work) else panic("there should be a step to take")
  step
}

test "the easiest step comes first" {
  var work = Work(small_puzzle())
  expect work.write(:digit(ones(1, 1)), 5)
  expect step_for(work).unknown == :digit(ones(1, 0)) and step_for(work).value == 8
}

test "a wrong digit or a wrong carry is pointed out before any step" {
  (unknown, value) = each((Unknown.digit(ones(0, 0)), 8), (Unknown.carry(:row(0), 1), 0))
  var work = Work(small_puzzle())
  expect work.write(unknown, value)
  expect next_hint(work) == :mistake(unknown)
}

// The notebook shows the two lines through the selected digit, so that has to be on the hint's
// line.
fn finish_by_hints(edit work: Work) {
  while not work.is_restored() {
    step = step_for(work)
    shown = Hint.step(step).spot_to_show(work.puzzle.stone)
    expect shown is some(spot)
      and work.puzzle.stone.is_worn(spot)
      and spot.lines().has(step.sum.line)
    expect work.written_at(step.unknown) is none
    expect work.write(step.unknown, step.value)
  }

  expect next_hint(work) is none
}

test "following the hints restores any stone, and then they stop" {
  // Lintel 31 and Altar 31 need a carry out of a place whose neighbor above has all its digits.
  var work = Work(setter.set(each(Grade.all), each(1, 2, 3, 4, 31)))
  finish_by_hints(edit work)
}

// A player writes the right value there, or else the next one that the stone allows.
data Move { unknown: UnknownNumber, is_right: Bool }

test "hints finish work that was begun in any order, mistakes and all" (
  grade: Grade,
  number: StoneNumber,
  moves: List<Move>,
) {
  set_time_limit(120s)
  var work = Work(setter.set(grade, number))
  for move in moves {
    unknown = deduction.unknown_at(move.unknown)
    right = unknown.value_in(work.puzzle.original)
    for offset in Int(not move.is_right)..20 {
      if work.write(unknown, (right + offset) % 20) { break }
    }
  }

  while next_hint(work) is some(:mistake(unknown)) {
    expect work.written_at(unknown) is some(value)
      and value != unknown.value_in(work.puzzle.original)
    work.erase(unknown)
  }

  finish_by_hints(edit work)
}

test "a mistake comes before wrong marks, and those before a lone mark, wherever each is" {
  var work = Work(small_puzzle())
  expect work.set_mark(ones(0, 0), 6, true) and work.set_mark(ones(0, 1), 19, true)
  expect work.write(:digit(ones(1, 1)), 4)
  expect next_hint(work) == :mistake(:digit(ones(1, 1)))
  work.erase(:digit(ones(1, 1)))
  expect next_hint(work) == :wrong_marks(ones(0, 1))
  expect work.set_mark(ones(0, 1), 17, true)
  expect next_hint(work) == :lone_mark(ones(0, 0), 6)
}

test "marks under a carving change no hint" {
  var plain = Work(small_puzzle()), pencilled = Work(small_puzzle())
  expect pencilled.set_mark(ones(1, 1), each(4, 5), true)
  expect plain.write(:digit(ones(1, 1)), 5) and pencilled.write(:digit(ones(1, 1)), 5)
  expect next_hint(pencilled) == next_hint(plain)
}

test "marks can force a step that the stone alone doesn't" {
  // The Turtle row's two lost digits come to 13, and of 7 or 8 and 4 or 5, only 8 + 5 does.
  var work = Work(small_puzzle())
  for (spot, digit) in [(ones(1, 0), 7), (ones(1, 0), 8), (ones(1, 1), 4), (ones(1, 1), 5)] {
    expect work.set_mark(spot, digit, true)
  }

  step = Deduction {
    sum: PlaceSum { line: :row(1), place: 0 },
    unknown: :digit(ones(1, 0)),
    value: 8,
  }

  expect work.pencilled_options().deductions(2).has(step)
  expect not work.options().deductions(2).has(step)
}

test "marking every candidate narrows nothing, so it changes no hint" {
  var plain = Work(setter.set(each(Grade.all), each(1, 31)))
  var pencilled = copy plain
  for spot in plain.missing_spots() { expect pencilled.mark_all(spot) }
  while next_hint(plain) is some(:step(step)) {
    expect next_hint(pencilled) == :step(step)
    expect plain.write(step.unknown, step.value) and pencilled.write(step.unknown, step.value)
  }

  expect pencilled.is_restored()
}

test "hints finish a stone whatever is pencilled on it" (
  grade: Grade,
  number: StoneNumber,
  seed: u32,
) {
  set_time_limit(120s)
  var work = Work(setter.set(grade, number)), rng = random.new(seed)
  for spot in work.missing_spots() {
    for digit in work.puzzle.stone.candidates(spot) {
      expect work.set_mark(spot, digit, rng.below(3) > 0)
    }
  }

  original = copy work.puzzle.original
  while next_hint(work) is some(hint) {
    match hint {
      :mistake(_) => panic("following hints should make no mistake")
      :wrong_marks(spot) => {
        expect not work.marks(spot).is_empty() and not work.marks(spot).has(original.digit(spot))
        work.erase_marks(spot)
      }
      :lone_mark(spot, digit) =>
        expect work.marks(spot) == [digit] and work.write(:digit(spot), digit)
      :step(step) => {
        expect work.missing_spots().all(spot => work.marks(spot).size != 1)
        expect work.written_at(step.unknown) is none and work.write(step.unknown, step.value)
      }
    }
  }

  expect work.is_restored()
}

test "a hint about a carry shows a worn digit in the place that settles it" {
  stone = setter.set(:altar, 1).stone
  place = each(grid.all_places)
  sum = PlaceSum { line: :row(0), place }
  shown = Hint.step(Deduction { sum, unknown: :carry(:row(0), max(place, 1)), value: 1 })
    .spot_to_show(stone)
  expect shown is some(spot) and spot.row == 0 and spot.place == place and stone.is_worn(spot)
}

test "an Altar's hint weighs two doubtful digits at most, even where three would settle one" {
  work = Work(setter.set(:altar, 1525))
  expect work.options().open_digits(step_for(work).sum) <= 2
}
