const sample = Stone.carved(Table.totaling([20, 7, 0, 390, 9, 0, 0, 0, 0]))

fn carved_places(row: Index, column: Index) -> List<Place> {
  grid.all_places.filter(place => sample.is_carved(Spot { row, column, place }))
}

test "leading zeros are left uncarved, and other zeros are shells" {
  expect carved_places(0, 0) == [0, 1]
  expect carved_places(0, 1) == [0]
  expect carved_places(0, 2).is_empty()
  expect carved_places(totals, 0) == [0, 1, 2]
}

test "a chip wears one digit, and widens what it could be" {
  seven = Spot { row: 0, column: 1, place: 0 }
  worn = sample.chipped(seven, [7, 8, 9, 10, 11])
  expect sample.worn_spots().is_empty() and sample.candidates(seven) == [7]
  expect worn.worn_spots() == [seven] and worn.candidates(seven) == [5, 6, 7]
}

test "a carry is limited by how many numerals there are, and how tall their total is" {
  three_wide = Stone.carved(Table.totaling([19, 19, 19, 0, 0, 0, 0, 0, 0]))
  expect grid.all_places.map(place => three_wide.largest_carry(:row(0), place)) == [0, 2, 0]
  expect grid.all_places.map(place => sample.largest_carry(:column(0), place)) == [0, 1, 1]
  expect grid.all_places.map(place => sample.largest_carry(:column(1), place)) == [0, 0, 0]
}

test "a number fits a total only if there's room for it, and each digit agrees with the stone" {
  // The second row comes to 399, and its ones are chipped so that they could be 15 to 19.
  ones = Spot { row: 1, column: totals, place: 0 }
  worn = sample.chipped(ones, [21, 22, 23, 24, 25, 26, 27])
  expect worn.misfit(:row(1), 399) is none and worn.misfit(:row(1), 395) is none
  expect worn.misfit(:row(1), 394) == :ruled_out(0, 14)
  expect worn.misfit(:row(1), 379) == :differs(1, 18)
  expect worn.misfit(:row(1), 400) == :too_large
  expect worn.misfit(:column(1), 19) == :differs(0, 19)
  expect worn.misfit(:column(1), 20) == :too_large
  expect worn.misfit(:column(0), 7990) == :differs(1, 19)
  expect worn.misfit(:column(0), 8000) == :too_large
}
