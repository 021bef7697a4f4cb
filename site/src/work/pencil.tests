import ../samples { ones, small_puzzle }

test "only a candidate of a worn digit can be pencilled, and its mark can be taken off" {
  var work = Work(small_puzzle())
  expect all_digits.filter(digit => work.set_mark(ones(0, 0), digit, true)) == [6, 8]
  expect work.marks(ones(0, 0)) == [6, 8] and not work.is_blank()
  expect not work.set_mark(ones(0, 3), 3, true) and not work.mark_all(ones(0, 3))
  expect work.set_mark(ones(0, 0), 8, false) and work.marks(ones(0, 0)) == [6]
  expect work.set_mark(ones(0, 0), 6, false) and work == Work(small_puzzle())
}

test "a carving hides the marks under it, and takes no pencil" {
  var work = Work(small_puzzle())
  expect work.set_mark(ones(0, 0), 8, true) and work.write(:digit(ones(0, 0)), 6)
  expect work.marks(ones(0, 0)) == []
  expect not work.set_mark(ones(0, 0), 8, false) and not work.mark_all(ones(0, 0))
  work.erase(:digit(ones(0, 0)))
  expect work.marks(ones(0, 0)) == [8]
}

test "all of one digit's candidates can be marked, or erased, at once" {
  var work = Work(small_puzzle())
  expect work.mark_all(ones(0, 1)) and work.mark_all(ones(1, 0))
  expect work.marks(ones(0, 1)) == [17, 19] and work.marks(ones(1, 0)) == all_digits
  work.erase_marks(ones(1, 0))
  expect work.marks(ones(0, 1)) == [17, 19] and work.marks(ones(1, 0)) == []
}

test "a last digit that has one mark, right or wrong, is still missing" {
  var work = recarved([6, 17, 8])
  expect work.set_mark(ones(1, 1), each(5, 6), true)
  expect work.missing_spots() == [ones(1, 1)] and not work.is_restored()
  expect work.line_verdict(:row(1)) == :open
  expect work.place_verdict(PlaceSum { line: :row(1), place: 0 }) == :open
}
