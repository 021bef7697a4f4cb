import ./samples { ones, small_puzzle }
import ./setter

fn recarved(digits: [Int]) -> Work {
  var work = Work(small_puzzle())
  for at, digit in digits {
    if not work.write(:digit(ones(at / 2, at % 2)), digit) { panic("{digit} should be allowed") }
  }

  work
}

test "only a worn digit can be recarved, and only as one that agrees with the stone" {
  var work = Work(small_puzzle())
  allowed =
    List.filled_by(22, value => value - 1).filter(value => work.write(:digit(ones(0, 0)), value))
  expect allowed == [6, 8] and work.digit(ones(0, 0)) == 8
  expect not work.write(:digit(ones(0, 3)), 3)
  expect not work.write(:digit(ones(1, 0)), 20)
  work.erase(:digit(ones(0, 0)))
  expect work.missing_spots().size == 4
}

test "a line is judged when its last digit is in" {
  expect recarved([6]).line_verdict(:row(0)) == :open
  expect recarved([6, 17]).line_verdict(:row(0)) == :exact
  expect recarved([8, 17]).line_verdict(:row(0)) == :wrong
  expect recarved([8]).numeral(:row(0), 0) == 8 and recarved([8]).numeral(:row(0), 1) is none
}

test "a place is exact once its carry is noted, and wrong if the note is" {
  var work = recarved([6, 17])
  sum = PlaceSum { line: :row(0), place: 0 }
  expect work.place_verdict(sum) == :open
  expect work.write(:carry(:row(0), 1), 0) and work.place_verdict(sum) == :wrong
  expect work.write(:carry(:row(0), 1), 1) and work.place_verdict(sum) == :exact
  expect not work.write(:carry(:row(0), 1), 2)
}

test "a place isn't ticked until the carry into it is noted" {
  var work = recarved([6, 17])
  sum = PlaceSum { line: :row(0), place: 1 }
  expect work.place_verdict(sum) == :open
  expect work.write(:carry(:row(0), 1), 0) and work.place_verdict(sum) == :wrong
  expect work.write(:carry(:row(0), 1), 1) and work.place_verdict(sum) == :exact
}

test "the stone is restored when rows and columns are all exact" {
  expect recarved([6, 17, 8, 5]).is_restored()
  expect not recarved([6, 17, 8]).is_restored()
  expect not recarved([6, 17, 5, 8]).is_restored()
}

test "a line that's out only in its twenties or its four-hundreds is wrong" {
  // The Heron row is 179 + 191 + 294 = 664, which is written 1, 13, 4.
  (place, digit) = each((1, 12), (2, 3))
  var work = Work(setter.set(:altar, 1))
  for spot in work.missing_spots() {
    _ = work.write(:digit(spot), work.puzzle.original.digit(spot))
  }

  expect work.line_verdict(:row(0)) == :exact
  expect work.write(:digit(Spot { row: 0, column: grid.totals, place }), digit)
  expect work.line_verdict(:row(0)) == :wrong
}

test "only a candidate of a worn digit can be pencilled, and its mark can be taken off" {
  var work = Work(small_puzzle())
  expect all_digits.filter(digit => work.set_mark(ones(0, 0), digit, true)) == [6, 8]
  expect work.marks(ones(0, 0)) == [6, 8] and not work.is_blank()
  expect not work.set_mark(ones(0, 3), 3, true) and not work.mark_all(ones(0, 3))
  expect work.set_mark(ones(0, 0), 8, false) and work.marks(ones(0, 0)) == [6]
  expect work.set_mark(ones(0, 0), 6, false) and work == Work(small_puzzle())
}

test "a carving hides the marks under it, and takes no pencil" {
  var work = Work(small_puzzle())
  expect work.set_mark(ones(0, 0), 8, true) and work.write(:digit(ones(0, 0)), 6)
  expect work.marks(ones(0, 0)) == []
  expect not work.set_mark(ones(0, 0), 8, false) and not work.mark_all(ones(0, 0))
  work.erase(:digit(ones(0, 0)))
  expect work.marks(ones(0, 0)) == [8]
}

test "all of one digit's candidates can be marked, or erased, at once" {
  var work = Work(small_puzzle())
  expect work.mark_all(ones(0, 1)) and work.mark_all(ones(1, 0))
  expect work.marks(ones(0, 1)) == [17, 19] and work.marks(ones(1, 0)) == all_digits
  work.erase_marks(ones(1, 0))
  expect work.marks(ones(0, 1)) == [17, 19] and work.marks(ones(1, 0)) == []
}

test "a last digit that has one mark, right or wrong, is still missing" {
  var work = recarved([6, 17, 8])
  expect work.set_mark(ones(1, 1), each(5, 6), true)
  expect work.missing_spots() == [ones(1, 1)] and not work.is_restored()
  expect work.line_verdict(:row(1)) == :open
  expect work.place_verdict(PlaceSum { line: :row(1), place: 0 }) == :open
}
