import random
import ./samples { ones, small_puzzle }
import ./setter { Grade, StoneNumber }

fn recarved(digits: [Int]) -> Work {
  var work = Work(small_puzzle())
  for at, digit in digits {
    if not work.write(:digit(ones(at / 2, at % 2)), digit) { panic("{digit} should be allowed") }
  }

  work
}

test "only a worn digit can be recarved, and only as one that agrees with the stone" {
  var work = Work(small_puzzle())
  allowed =
    List.filled_by(22, value => value - 1).filter(value => work.write(:digit(ones(0, 0)), value))
  expect allowed == [6, 8] and work.digit(ones(0, 0)) == 8
  expect not work.write(:digit(ones(0, 3)), 3)
  expect not work.write(:digit(ones(1, 0)), 20)
  work.erase(:digit(ones(0, 0)))
  expect work.missing_spots().size == 4
}

test "a line is judged when its last digit is in" {
  expect recarved([6]).line_verdict(:row(0)) == :open
  expect recarved([6, 17]).line_verdict(:row(0)) == :exact
  expect recarved([8, 17]).line_verdict(:row(0)) == :wrong
  expect recarved([8]).numeral(:row(0), 0) == 8 and recarved([8]).numeral(:row(0), 1) is none
}

test "a place is exact once its carry is noted, and wrong if the note is" {
  var work = recarved([6, 17])
  sum = PlaceSum { line: :row(0), place: 0 }
  expect work.place_verdict(sum) == :open
  expect work.write(:carry(:row(0), 1), 0) and work.place_verdict(sum) == :wrong
  expect work.write(:carry(:row(0), 1), 1) and work.place_verdict(sum) == :exact
  expect not work.write(:carry(:row(0), 1), 2)
}

test "a place isn't ticked until the carry into it is noted" {
  var work = recarved([6, 17])
  sum = PlaceSum { line: :row(0), place: 1 }
  expect work.place_verdict(sum) == :open
  expect work.write(:carry(:row(0), 1), 0) and work.place_verdict(sum) == :wrong
  expect work.write(:carry(:row(0), 1), 1) and work.place_verdict(sum) == :exact
}

test "the stone is restored when rows and columns are all exact" {
  expect recarved([6, 17, 8, 5]).is_restored()
  expect not recarved([6, 17, 8]).is_restored()
  expect not recarved([6, 17, 5, 8]).is_restored()
}

test "a line that's out only in its twenties or its four-hundreds is wrong" {
  // The Heron row is 179 + 191 + 294 = 664, which is written 1, 13, 4.
  (place, digit) = each((1, 12), (2, 3))
  var work = Work(setter.set(:altar, 1))
  for spot in work.missing_spots() {
    _ = work.write(:digit(spot), work.puzzle.original.digit(spot))
  }

  expect work.line_verdict(:row(0)) == :exact
  expect work.write(:digit(Spot { row: 0, column: grid.totals, place }), digit)
  expect work.line_verdict(:row(0)) == :wrong
}

test "only a candidate of a worn digit can be pencilled, and its mark can be taken off" {
  var work = Work(small_puzzle())
  expect all_digits.filter(digit => work.set_mark(ones(0, 0), digit, true)) == [6, 8]
  expect work.marks(ones(0, 0)) == [6, 8] and not work.is_blank()
  expect not work.set_mark(ones(0, 3), 3, true) and not work.mark_all(ones(0, 3))
  expect work.set_mark(ones(0, 0), 8, false) and work.marks(ones(0, 0)) == [6]
  expect work.set_mark(ones(0, 0), 6, false) and work == Work(small_puzzle())
}

test "a carving hides the marks under it, and takes no pencil" {
  var work = Work(small_puzzle())
  expect work.set_mark(ones(0, 0), 8, true) and work.write(:digit(ones(0, 0)), 6)
  expect work.marks(ones(0, 0)) == []
  expect not work.set_mark(ones(0, 0), 8, false) and not work.mark_all(ones(0, 0))
  work.erase(:digit(ones(0, 0)))
  expect work.marks(ones(0, 0)) == [8]
}

test "all of one digit's candidates can be marked, or erased, at once" {
  var work = Work(small_puzzle())
  expect work.mark_all(ones(0, 1)) and work.mark_all(ones(1, 0))
  expect work.marks(ones(0, 1)) == [17, 19] and work.marks(ones(1, 0)) == all_digits
  work.erase_marks(ones(1, 0))
  expect work.marks(ones(0, 1)) == [17, 19] and work.marks(ones(1, 0)) == []
}

test "a last digit that has one mark, right or wrong, is still missing" {
  var work = recarved([6, 17, 8])
  expect work.set_mark(ones(1, 1), each(5, 6), true)
  expect work.missing_spots() == [ones(1, 1)] and not work.is_restored()
  expect work.line_verdict(:row(1)) == :open
  expect work.place_verdict(PlaceSum { line: :row(1), place: 0 }) == :open
}

// The digits of a line's total and the carries that are noted, from the ones upward.
fn total_and_carries(work: Work, line: Line) -> (List<Digit?>, List<Int?>) {
  total = grid.all_places.map(place => work.digit(line.spot(grid.totals, place)))
  (total, grid.all_places.map(place => work.written_at(:carry(line, place))))
}

// The Heron row is 284 + 377 + 283 = 944. Its total's 4 is whole, and the jade's 17 may be 10
// to 19.
fn altar_with_heron_jade(digit: Digit) -> Work {
  var work = Work(setter.set(:altar, 12))
  if not work.write(:digit(ones(0, 1)), digit) { panic("{digit} should be allowed") }
  work
}

test "adding up carves a total's worn digits, and notes the carries" {
  var work = altar_with_heron_jade(17)
  expect work.add_up(:row(0))
  expect total_and_carries(work, :row(0)) == ([4, 7, 2], [none, 1, 2])
  expect not work.offers_adding(:row(0))
}

test "a sum that differs from a whole digit is carved round it, and its line is crossed" {
  // 284 + 370 + 283 = 937, which is written 2, 6, 17.
  var work = altar_with_heron_jade(10)
  expect work.add_up(:row(0))
  expect total_and_carries(work, :row(0)) == ([4, 6, 2], [none, 0, 2])
  expect work.line_verdict(:row(0)) == :wrong and work.offers_adding(:row(0))
}

test "a total with no worn digit isn't added up, even when its line is crossed" {
  var work = recarved([8, 17])
  expect work.line_verdict(:row(0)) == :wrong and not work.offers_adding(:row(0))
  expect not work.add_up(:row(0)) and work == recarved([8, 17])
}

// A slow, plain model of adding up, as it's done at school. It's none if nothing is to be done.
fn added_by_hand(work: Work, line: Line) -> Work? {
  stone = work.puzzle.stone
  var changed = copy work, carried = 0, has_worn_digit = false, is_ticked = true
  for place in grid.all_places {
    if stone.largest_carry(line, place) > 0 {
      _ = changed.write(:carry(line, place), carried)
    } else if carried > 0 {
      return none
    }

    var added = carried
    for along in 0..3 { added += try work.digit(line.spot(along, place)) }
    spot = line.spot(grid.totals, place)
    if work.digit(spot) != added % 20 { is_ticked = false }
    if stone.is_worn(spot) {
      has_worn_digit = true
      if not changed.write(:digit(spot), added % 20) { return none }
    }

    carried = added / 20
  }

  if carried > 0 or is_ticked or not has_worn_digit { none } else { changed }
}

// Most of the worn digits are carved, rightly or not, over some marks, and some carries are noted.
fn scribble(edit work: Work, edit rng: random.Rng) {
  for spot in work.puzzle.stone.worn_spots() {
    candidates = work.puzzle.stone.candidates(spot)
    guess = candidates[rng.below(candidates.size)]
    if rng.below(2) == 0 { _ = work.set_mark(spot, guess, true) }
    match rng.below(5) {
      0 => {}
      1 | 2 => _ = work.write(:digit(spot), guess)
      else => _ = work.write(:digit(spot), work.puzzle.original.digit(spot))
    }
  }

  for line in grid.all_lines {
    _ = work.write(:carry(line, rng.between(1, 2)), rng.below(3))
  }
}

test "adding up agrees with a plain model" (grade: Grade, number: StoneNumber) {
  set_time_limit(120s)
  blank = Work(setter.set(grade, number))
  var rng = random.new(number)
  for _ in 0..10 {
    var before = copy blank
    scribble(edit before, edit rng)
    for line in grid.all_lines {
      var work = copy before
      expected = added_by_hand(before, line)
      expect work.add_up(line) == (expected is not none) and work == (expected else before)
    }
  }
}
