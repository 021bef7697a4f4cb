const sample = Table.totaling([399, 399, 399, 27, 14, 0, 20, 0, 5])

fn numerals(line: Line) -> List<Int> { List.filled_by(4, along => sample.numeral(line, along)) }
fn carries(line: Line) -> List<Int> { all_places.map(place => sample.carry(line, place)) }

test "rows and columns are totaled" {
  expect numerals(:row(1)) == [27, 14, 0, 41]
  expect numerals(:column(0)) == [399, 27, 20, 446]
  expect numerals(:row(totals)) == [446, 413, 404, 1263]
  expect numerals(:column(totals)) == [1197, 41, 25, 1263]
}

test "a numeral is written in twenties" {
  expect all_places.map(place => sample.digit(Spot { row: 0, column: totals, place }))
    == [17, 19, 2]
}

test "sums carry in twenties" {
  expect carries(:row(0)) == [0, 2, 2]
  expect carries(:row(1)) == [0, 1, 0]
  expect carries(:row(2)) == [0, 0, 0]
}

test "a changed digit spoils just its row and its column" (spot: Spot) {
  var changed = sample
  changed.digits[spot.number()] = (sample.digit(spot) + 1) % 20
  expect all_lines.filter(line => not changed.adds_up(line)) == spot.lines()
}
