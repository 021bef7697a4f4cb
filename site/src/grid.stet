// Where things are in the table, and what it means for the table to add up.
//
// Every table is three numerals by three, with the totals in a fourth row and column, and every
// numeral has three places. A smaller stone leaves the rest uncarved, and they count as zero.
import ./carving { Digit }

pub type Index = Int where 0 <= it <= 3

// The index of the row, and of the column, that holds the totals.
pub const totals = 3

pub const all_indexes: List<Index> = [0, 1, 2, totals]

// The ones are place 0, the twenties are place 1, and the four-hundreds are place 2.
pub type Place = Int where 0 <= it <= 2

pub const all_places: List<Place> = [0, 1, 2]
pub const place_values: [Int; 3] = [1, 20, 400]

// The position of one digit.
pub data Spot { row: Index, column: Index, place: Place }

pub const spot_count = 48
pub type SpotNumber = Int where 0 <= it < spot_count

pub fn Spot.number(self) -> SpotNumber { @row * 12 + @column * 3 + @place }

pub fn spot_at(number: SpotNumber) -> Spot {
  claim result.number() == number

  Spot { row: number / 12, column: number / 3 % 4, place: number % 3 }
}

pub const all_spots: List<Spot> = List.filled_by(spot_count, number => spot_at(number))

// One addition: three numerals and then their total.
pub type Line = row(Index) | column(Index)

pub const all_lines: List<Line> = [
  :row(0), :row(1), :row(2), :row(3), :column(0), :column(1), :column(2), :column(3),
]

pub fn Line.spot(self, along: Index, place: Place) -> Spot {
  match self {
    :row(row) => Spot { row, column: along, place }
    :column(column) => Spot { row: along, column, place }
  }
}

pub fn Spot.lines(self) -> [Line; 2] { [:row(@row), :column(@column)] }

// A digit for every spot.
pub data Table { digits: [Digit; spot_count] }

pub fn Table.digit(self, spot: Spot) -> Digit { @digits[spot.number()] }

pub fn Table.numeral(self, line: Line, along: Index) -> Int {
  claim every place: Place { digit_of(result, place) == @digit(line.spot(along, place)) }

  @digit(line.spot(along, 0)) + 20 * @digit(line.spot(along, 1)) + 400 * @digit(line.spot(along, 2))
}

pub fn Table.adds_up(self, line: Line) -> Bool {
  @numeral(line, 0) + @numeral(line, 1) + @numeral(line, 2) == @numeral(line, totals)
}

pub fn Table.is_exact(self) -> Bool {
  claim result == every line: Line { @adds_up(line) }

  for index in 0..4 {
    if not @adds_up(:row(index)) or not @adds_up(:column(index)) { return false }
  }

  true
}

fn Table.place_sum(self, line: Line, place: Place) -> Int {
  @digit(line.spot(0, place)) + @digit(line.spot(1, place)) + @digit(line.spot(2, place))
}

// What is carried into a place when the line is added from the ones upward.
pub fn Table.carry(self, line: Line, place: Place) -> Int {
  claim 0 <= result <= 2

  match place {
    0 => 0
    1 => @place_sum(line, 0) / 20
    else => (@place_sum(line, 1) + @place_sum(line, 0) / 20) / 20
  }
}

// Nine of these add up to less than 8,000, so the grand total always fits in three places.
pub type Entry = Int where 0 <= it < 400

// `stone.digit_in` says this again for the claims that check it, so don't merge the two.
pub fn digit_of(number: Int, place: Place) -> Digit {
  require 0 <= number < 8000

  match place {
    0 => number % 20
    1 => number / 20 % 20
    else => number / 400
  }
}

// Writes out the entries, which are given a row at a time, along with their totals.
pub fn Table.totaling(entries: [Entry; 9]) -> Table {
  claim result.is_exact()
  claim every row in 0..3 {
    every column in 0..3 {
      result.numeral(:row(row), column) == entries[row * 3 + column]
    }
  }

  [a, b, c, d, e, f, g, h, i] = entries
  numerals: [Int; 16] = [
    a, b, c, a + b + c,
    d, e, f, d + e + f,
    g, h, i, g + h + i,
    a + d + g, b + e + h, c + f + i, a + b + c + d + e + f + g + h + i,
  ]

  var digits: [Digit; spot_count] = [0; spot_count]
  for number in 0..spot_count { digits[number] = digit_of(numerals[number / 3], number % 3) }
  Table { digits }
}
