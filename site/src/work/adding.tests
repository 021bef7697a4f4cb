import random
import ../samples { ones }
import ../setter { Grade, StoneNumber }

// The digits of a line's total and the carries that are noted, from the ones upward.
fn total_and_carries(work: Work, line: Line) -> (List<Digit?>, List<Int?>) {
  total = grid.all_places.map(place => work.digit(line.spot(grid.totals, place)))
  (total, grid.all_places.map(place => work.written_at(:carry(line, place))))
}

// The Heron row is 284 + 377 + 283 = 944. Its total's 4 is whole, and the jade's 17 may be 10
// to 19.
fn altar_with_heron_jade(digit: Digit) -> Work {
  var work = Work(setter.set(:altar, 12))
  if not work.write(:digit(ones(0, 1)), digit) { panic("{digit} should be allowed") }
  work
}

test "adding up carves a total's worn digits, and notes the carries" {
  var work = altar_with_heron_jade(17)
  expect work.add_up(:row(0))
  expect total_and_carries(work, :row(0)) == ([4, 7, 2], [none, 1, 2])
  expect not work.offers_adding(:row(0))
}

test "a sum that differs from a whole digit is carved round it, and its line is crossed" {
  // 284 + 370 + 283 = 937, which is written 2, 6, 17.
  var work = altar_with_heron_jade(10)
  expect work.add_up(:row(0))
  expect total_and_carries(work, :row(0)) == ([4, 6, 2], [none, 0, 2])
  expect work.line_verdict(:row(0)) == :wrong and work.offers_adding(:row(0))
}

test "a total with no worn digit isn't added up, even when its line is crossed" {
  var work = recarved([8, 17])
  expect work.line_verdict(:row(0)) == :wrong and not work.offers_adding(:row(0))
  expect not work.add_up(:row(0)) and work == recarved([8, 17])
}

// A slow, plain model of adding up, as it's done at school. It's none if nothing is to be done.
fn added_by_hand(work: Work, line: Line) -> Work? {
  stone = work.puzzle.stone
  var changed = copy work, carried = 0, has_worn_digit = false, is_ticked = true
  for place in grid.all_places {
    if stone.largest_carry(line, place) > 0 {
      _ = changed.write(:carry(line, place), carried)
    } else if carried > 0 {
      return none
    }

    var added = carried
    for along in 0..3 { added += try work.digit(line.spot(along, place)) }
    spot = line.spot(grid.totals, place)
    if work.digit(spot) != added % 20 { is_ticked = false }
    if stone.is_worn(spot) {
      has_worn_digit = true
      if not changed.write(:digit(spot), added % 20) { return none }
    }

    carried = added / 20
  }

  if carried > 0 or is_ticked or not has_worn_digit { none } else { changed }
}

// Most of the worn digits are carved, rightly or not, over some marks, and some carries are noted.
fn scribble(edit work: Work, edit rng: random.Rng) {
  for spot in work.puzzle.stone.worn_spots() {
    candidates = work.puzzle.stone.candidates(spot)
    guess = candidates[rng.below(candidates.size)]
    if rng.below(2) == 0 { _ = work.set_mark(spot, guess, true) }
    match rng.below(5) {
      0 => {}
      1 | 2 => _ = work.write(:digit(spot), guess)
      else => _ = work.write(:digit(spot), work.puzzle.original.digit(spot))
    }
  }

  for line in grid.all_lines {
    _ = work.write(:carry(line, rng.between(1, 2)), rng.below(3))
  }
}

test "adding up agrees with a plain model" (grade: Grade, number: StoneNumber) {
  set_time_limit(120s)
  blank = Work(setter.set(grade, number))
  var rng = random.new(number)
  for _ in 0..10 {
    var before = copy blank
    scribble(edit before, edit rng)
    for line in grid.all_lines {
      var work = copy before
      expected = added_by_hand(before, line)
      expect work.add_up(line) == (expected is not none) and work == (expected else before)
    }
  }
}
