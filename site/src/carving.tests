fn picture(digit: Digit) -> List<Text> {
  symbols = all_patches.map(patch => match motif_at(digit, patch) {
    :bare => "."
    :dot => "o"
    :bar => "="
    :shell => "@"
  })

  symbols.chunks(patches_per_tier).map(tier => tier.join("")).reversed()
}

fn fragment(digit: Digit, kept: [Patch]) -> Face {
  Face.carved(digit).without(all_patches.filter(patch => not kept.has(patch)))
}

test "digits are carved as dots resting on bars, and zero as a shell" {
  expect picture(0) == [".......", ".......", ".@@@@@.", ".@@@@@."]
  expect picture(1) == [".......", ".......", ".......", "...o..."]
  expect picture(7) == [".......", ".......", "..o.o..", "======="]
  expect picture(10) == [".......", ".......", "=======", "======="]
  expect picture(13) == [".......", ".o.o.o.", "=======", "======="]
  expect picture(19) == ["o.o.o.o", "=======", "=======", "======="]
}

test "a surviving bar sets a lower limit" {
  expect fragment(12, [7]).candidates() == [10, 11, 12, 13, 14, 15, 16, 17, 18, 19]
}

test "a centered dot means one dot or three" { expect fragment(6, [10]).candidates() == [6, 8] }

test "bare stone sets an upper limit" {
  expect fragment(2, [7, 8, 9, 10]).candidates() == [1, 2, 3, 4, 5]
}

test "a scrap of shell is a zero" { expect fragment(0, [1]).candidates() == [0] }

test "a face that is all gone allows anything" { expect fragment(9, []).candidates() == all_digits }

test "chipping never rules out the digit that was carved" (digit: Digit, lost: List<Patch>) {
  face = Face.carved(digit).without(lost)
  expect face.allows(digit)
  expect face.is_worn() == not lost.is_empty()
}
