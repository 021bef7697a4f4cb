import ./samples { ones, small_puzzle }

// The tests in work/ use this too.
fn recarved(digits: [Int]) -> Work {
  var work = Work(small_puzzle())
  for at, digit in digits {
    if not work.write(:digit(ones(at / 2, at % 2)), digit) { panic("{digit} should be allowed") }
  }

  work
}

test "only a worn digit can be recarved, and only as one that agrees with the stone" {
  var work = Work(small_puzzle())
  allowed =
    List.filled_by(22, value => value - 1).filter(value => work.write(:digit(ones(0, 0)), value))
  expect allowed == [6, 8] and work.digit(ones(0, 0)) == 8
  expect not work.write(:digit(ones(0, 3)), 3)
  expect not work.write(:digit(ones(1, 0)), 20)
  work.erase(:digit(ones(0, 0)))
  expect work.missing_spots().size == 4
}
