import ../setter

test "a line is judged when its last digit is in" {
  expect recarved([6]).line_verdict(:row(0)) == :open
  expect recarved([6, 17]).line_verdict(:row(0)) == :exact
  expect recarved([8, 17]).line_verdict(:row(0)) == :wrong
  expect recarved([8]).numeral(:row(0), 0) == 8 and recarved([8]).numeral(:row(0), 1) is none
}

test "a place is exact once its carry is noted, and wrong if the note is" {
  var work = recarved([6, 17])
  sum = PlaceSum { line: :row(0), place: 0 }
  expect work.place_verdict(sum) == :open
  expect work.write(:carry(:row(0), 1), 0) and work.place_verdict(sum) == :wrong
  expect work.write(:carry(:row(0), 1), 1) and work.place_verdict(sum) == :exact
  expect not work.write(:carry(:row(0), 1), 2)
}

test "a place isn't ticked until the carry into it is noted" {
  var work = recarved([6, 17])
  sum = PlaceSum { line: :row(0), place: 1 }
  expect work.place_verdict(sum) == :open
  expect work.write(:carry(:row(0), 1), 0) and work.place_verdict(sum) == :wrong
  expect work.write(:carry(:row(0), 1), 1) and work.place_verdict(sum) == :exact
}

test "the stone is restored when rows and columns are all exact" {
  expect recarved([6, 17, 8, 5]).is_restored()
  expect not recarved([6, 17, 8]).is_restored()
  expect not recarved([6, 17, 5, 8]).is_restored()
}

test "a line that's out only in its twenties or its four-hundreds is wrong" {
  // The Heron row is 179 + 191 + 294 = 664, which is written 1, 13, 4.
  (place, digit) = each((1, 12), (2, 3))
  var work = Work(setter.set(:altar, 1))
  for spot in work.missing_spots() {
    _ = work.write(:digit(spot), work.puzzle.original.digit(spot))
  }

  expect work.line_verdict(:row(0)) == :exact
  expect work.write(:digit(Spot { row: 0, column: grid.totals, place }), digit)
  expect work.line_verdict(:row(0)) == :wrong
}
