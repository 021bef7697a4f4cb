// A restoration in progress: the digits that the player has recarved, the carries noted, and the
// candidates pencilled. This file writes and reads them, and its parts in work/ have the rest.
import ./carving { Digit, Patch, all_digits, motif_at }
import ./deduction {
  Options, PlaceSum, Filling, Unknown, carry_in_term, carry_out_term, could_be, unknown_count,
}
import ./grid { Index, Line, Place, Spot, Table, all_spots, spot_count }
import ./puzzle { Puzzle }
import ./stone { Stone, digit_in }

part work/adding, work/options, work/pencil, work/verdicts
part proofs/work

pub type Work {
  pub readonly puzzle: Puzzle,
  written: [Int?; unknown_count],
  pencilled: [[Bool; 20]; spot_count],
}
  // Whatever has been recarved is a digit, and agrees with all the surviving stone.
  claim every unknown: Unknown {
    if @written[unknown.number()] is some(value) { can_write(@puzzle.stone, unknown, value) }
  }
  // A pencil mark is always on a worn digit, and is a candidate that the surviving stone allows.
  claim every spot: Spot {
    every digit: Digit {
      if @pencilled[spot.number()][digit] { can_write(@puzzle.stone, :digit(spot), digit) }
    }
  }

pub fn can_write(stone: Stone, unknown: Unknown, value: Int) -> Bool {
  // A digit can be carved just where some of a face is lost, and it agrees with all that's left.
  claim if unknown is :digit(spot) {
    result
      == (stone.face(spot) is some(face)
        and face.patches.has(none)
        and 0 <= value <= 19
        and every patch: Patch {
          face.patches[patch] is none or face.patches[patch] == motif_at(value, patch)
        })
  }

  // A carry that the sum could really have is never refused.
  claim every table: Table {
    if unknown is :carry(line, place)
        and stone.is_restored_by(table)
        and value == table.carry(line, place) {
      result
    }
  }

  match unknown {
    :digit(spot) => stone.is_worn(spot) and 0 <= value <= 19 and stone.allows(spot, value)
    :carry(line, place) => 0 <= value <= stone.largest_carry(line, place)
  }
}

pub fn Work.new(puzzle: Puzzle) -> Work {
  claim result.puzzle == puzzle and every unknown: Unknown { result.written_at(unknown) is none }
  claim result.has_no_marks()

  Work { puzzle, written: [none; unknown_count], pencilled: [[false; 20]; spot_count] }
}

pub fn Work.written_at(self, unknown: Unknown) -> Int? { @written[unknown.number()] }

pub fn Work.is_blank(self) -> Bool {
  claim result == (@has_no_marks() and every unknown: Unknown { @written_at(unknown) is none })

  if all_spots.any(spot => all_digits.any(digit => @has_mark(spot, digit))) { return false }
  prove every spot: Spot { all_spots[spot.number()] == spot }
  for number in 0..unknown_count {
    if @written_at(deduction.unknown_at(number)) is not none { return false }
  }

  prove every unknown: Unknown { deduction.unknown_at(unknown.number()) == unknown }
  true
}

// Returns false, and changes nothing, if the stone rules the value out.
pub fn Work.write(edit self, unknown: Unknown, value: Int) -> Bool {
  claim result == can_write(@puzzle.stone, unknown, value)
  claim @puzzle == old @puzzle and @pencilled == old @pencilled
  claim every other: Unknown {
    @written_at(other)
      == if result and other == unknown { some(value) } else { old @written_at(other) }
  }

  if not can_write(@puzzle.stone, unknown, value) { return false }
  @written[unknown.number()] = value
  true
}

pub fn Work.erase(edit self, unknown: Unknown) {
  claim @puzzle == old @puzzle and @pencilled == old @pencilled
  claim every other: Unknown {
    @written_at(other) == if other == unknown { none } else { old @written_at(other) }
  }

  @written[unknown.number()] = none
}

// Whether all that has been written so far is what the original had.
pub spec fn Work.is_right_so_far(self) -> Bool {
  every unknown: Unknown {
    if @written_at(unknown) is some(value) { value == unknown.value_in(@puzzle.original) }
  }
}

// The digit that stands at a spot now, or none if it's worn and hasn't been recarved.
pub fn Work.digit(self, spot: Spot) -> Digit? {
  claim if @puzzle.stone.is_worn(spot) {
    result == @written_at(:digit(spot))
  } else {
    result == @puzzle.original.digit(spot)
  }

  claim if result is some(digit) { @puzzle.stone.allows(spot, digit) }
  claim if @is_right_so_far() and result is some(digit) { digit == @puzzle.original.digit(spot) }

  if not @puzzle.stone.is_worn(spot) { return @puzzle.original.digit(spot) }
  Digit.of(try @written[spot.number()])
}

pub fn Work.missing_spots(self) -> List<Spot> {
  claim every spot: Spot { result.has(spot) == (@digit(spot) is none) }

  all_spots.filter(spot => @digit(spot) is none)
}

// The table as it stands, with zeros for the missing digits.
fn Work.draft(self) -> Table {
  claim every spot: Spot { result.digit(spot) == (@digit(spot) else 0) }

  var digits: [Digit; spot_count] = [0; spot_count]
  for number in 0..spot_count { digits[number] = @digit(grid.spot_at(number)) else 0 }
  Table { digits }
}

pub fn Work.numeral(self, line: Line, along: Index) -> Int? {
  claim if @is_right_so_far() and result is some(value) {
    value == @puzzle.original.numeral(line, along)
  }

  ones = try @digit(line.spot(along, 0))
  twenties = try @digit(line.spot(along, 1))
  four_hundreds = try @digit(line.spot(along, 2))
  ones + 20 * twenties + 400 * four_hundreds
}

// What a line's numerals come to as they stand, once they have all their digits.
pub fn Work.sum(self, line: Line) -> Int? {
  first = try @numeral(line, 0)
  second = try @numeral(line, 1)
  third = try @numeral(line, 2)
  first + second + third
}
