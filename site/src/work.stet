// A restoration in progress: the digits that the player has recarved, the carries noted, and the
// candidates pencilled.
import ./carving { Digit, Patch, all_digits, mark_at }
import ./deduction { Options, PlaceSum, Filling, Unknown, could_be, unknown_count }
import ./grid { Index, Line, Place, Spot, Table, all_spots, spot_count }
import ./puzzle { Puzzle }
import ./stone { Stone, digit_in }

part proofs/work

pub type Work {
  pub readonly puzzle: Puzzle,
  written: [Int?; unknown_count],
  pencilled: [[Bool; 20]; spot_count],
}
  // Whatever has been recarved is a digit, and agrees with all the surviving stone.
  claim every unknown: Unknown {
    if @written[unknown.number()] is some(value) { can_write(@puzzle.stone, unknown, value) }
  }
  // A pencil mark is always on a worn digit, and is a candidate that the surviving stone allows.
  claim every spot: Spot {
    every digit: Digit {
      if @pencilled[spot.number()][digit] { can_write(@puzzle.stone, :digit(spot), digit) }
    }
  }

pub fn can_write(stone: Stone, unknown: Unknown, value: Int) -> Bool {
  // A digit can be carved just where some of a face is lost, and it agrees with all that's left.
  claim if unknown is :digit(spot) {
    result
      == (stone.face(spot) is some(face)
        and face.marks.has(none)
        and 0 <= value <= 19
        and every patch: Patch {
          face.marks[patch] is none or face.marks[patch] == mark_at(value, patch)
        })
  }

  // A carry that the sum could really have is never refused.
  claim every table: Table {
    if unknown is :carry(line, place)
        and stone.is_restored_by(table)
        and value == table.carry(line, place) {
      result
    }
  }

  match unknown {
    :digit(spot) => stone.is_worn(spot) and 0 <= value <= 19 and stone.allows(spot, value)
    :carry(line, place) => 0 <= value <= stone.largest_carry(line, place)
  }
}

pub fn Work.new(puzzle: Puzzle) -> Work {
  claim result.puzzle == puzzle and every unknown: Unknown { result.written_at(unknown) is none }
  claim result.has_no_marks()

  Work { puzzle, written: [none; unknown_count], pencilled: [[false; 20]; spot_count] }
}

pub fn Work.written_at(self, unknown: Unknown) -> Int? { @written[unknown.number()] }

pub fn Work.is_blank(self) -> Bool {
  claim result == (@has_no_marks() and every unknown: Unknown { @written_at(unknown) is none })

  if all_spots.any(spot => all_digits.any(digit => @has_mark(spot, digit))) { return false }
  prove every spot: Spot { all_spots[spot.number()] == spot }
  for number in 0..unknown_count {
    if @written_at(deduction.unknown_at(number)) is not none { return false }
  }

  prove every unknown: Unknown { deduction.unknown_at(unknown.number()) == unknown }
  true
}

// Returns false, and changes nothing, if the stone rules the value out.
pub fn Work.write(edit self, unknown: Unknown, value: Int) -> Bool {
  claim result == can_write(@puzzle.stone, unknown, value)
  claim @puzzle == old @puzzle and @pencilled == old @pencilled
  claim every other: Unknown {
    @written_at(other)
      == if result and other == unknown { some(value) } else { old @written_at(other) }
  }

  if not can_write(@puzzle.stone, unknown, value) { return false }
  @written[unknown.number()] = value
  true
}

pub fn Work.erase(edit self, unknown: Unknown) {
  claim @puzzle == old @puzzle and @pencilled == old @pencilled
  claim every other: Unknown {
    @written_at(other) == if other == unknown { none } else { old @written_at(other) }
  }

  @written[unknown.number()] = none
}

// Whether a candidate is pencilled, even under a carving.
pub fn Work.has_mark(self, spot: Spot, digit: Digit) -> Bool { @pencilled[spot.number()][digit] }

spec fn Work.has_no_marks(self) -> Bool {
  every spot: Spot {
    every digit: Digit { not @has_mark(spot, digit) }
  }
}

// The pencil marks that show and count. A carving hides those under it.
pub fn Work.marks(self, spot: Spot) -> List<Digit> {
  claim every digit: Digit {
    result.has(digit) == (@digit(spot) is none and @has_mark(spot, digit))
  }

  claim deduction.is_ascending(result)

  if @digit(spot) is not none { return [] }
  all_digits.filter(digit => @has_mark(spot, digit))
}

// Returns false, and changes nothing, if the stone rules the digit out or there's a carving there.
pub fn Work.set_mark(edit self, spot: Spot, digit: Digit, is_marked: Bool) -> Bool {
  claim result == (@digit(spot) is none and @puzzle.stone.allows(spot, digit))
  claim @is_carved_like(old self)
  claim every other: Spot {
    every value: Digit {
      @has_mark(other, value)
        == if result and other == spot and value == digit {
          is_marked
        } else {
          old @has_mark(other, value)
        }
    }
  }

  if @digit(spot) is not none or not @puzzle.stone.allows(spot, digit) { return false }
  @pencilled[spot.number()][digit] = is_marked
  true
}

// Returns false, and changes nothing, if there's a carving there.
pub fn Work.mark_all(edit self, spot: Spot) -> Bool {
  claim result == (@digit(spot) is none)
  claim @is_carved_like(old self)
  claim every other: Spot {
    every value: Digit {
      @has_mark(other, value)
        == if result and other == spot {
          @puzzle.stone.allows(spot, value)
        } else {
          old @has_mark(other, value)
        }
    }
  }

  if @digit(spot) is not none { return false }
  var marks = [false; 20]
  for digit in 0..20 { marks[digit] = @puzzle.stone.allows(spot, digit) }
  @pencilled[spot.number()] = marks
  true
}

pub fn Work.erase_marks(edit self, spot: Spot) {
  claim @is_carved_like(old self)
  claim every other: Spot {
    every value: Digit {
      @has_mark(other, value) == (other != spot and old @has_mark(other, value))
    }
  }

  @pencilled[spot.number()] = [false; 20]
}

// Whether the two have the same stone, digits and carries, whatever is pencilled on them.
spec fn Work.is_carved_like(self, other: Work) -> Bool {
  @puzzle == other.puzzle and @written == other.written
}

// The digit that stands at a spot now, or none if it's worn and hasn't been recarved.
pub fn Work.digit(self, spot: Spot) -> Digit? {
  claim if @puzzle.stone.is_worn(spot) {
    result == @written_at(:digit(spot))
  } else {
    result == @puzzle.original.digit(spot)
  }

  claim if result is some(digit) { @puzzle.stone.allows(spot, digit) }
  claim if @is_right_so_far() and result is some(digit) { digit == @puzzle.original.digit(spot) }

  if not @puzzle.stone.is_worn(spot) { return @puzzle.original.digit(spot) }
  Digit.of(try @written[spot.number()])
}

pub fn Work.missing_spots(self) -> List<Spot> {
  claim every spot: Spot { result.has(spot) == (@digit(spot) is none) }

  all_spots.filter(spot => @digit(spot) is none)
}

// The table as it stands, with zeros for the missing digits.
fn Work.draft(self) -> Table {
  claim every spot: Spot { result.digit(spot) == (@digit(spot) else 0) }

  var digits: [Digit; spot_count] = [0; spot_count]
  for number in 0..spot_count { digits[number] = @digit(grid.spot_at(number)) else 0 }
  Table { digits }
}

pub fn Work.numeral(self, line: Line, along: Index) -> Int? {
  claim if @is_right_so_far() and result is some(value) {
    value == @puzzle.original.numeral(line, along)
  }

  ones = try @digit(line.spot(along, 0))
  twenties = try @digit(line.spot(along, 1))
  four_hundreds = try @digit(line.spot(along, 2))
  ones + 20 * twenties + 400 * four_hundreds
}

pub type Verdict = open | exact | wrong

// Whether all that has been written so far is what the original had.
pub spec fn Work.is_right_so_far(self) -> Bool {
  every unknown: Unknown {
    if @written_at(unknown) is some(value) { value == unknown.value_in(@puzzle.original) }
  }
}

// Whether a digit shows marks, and the true digit isn't one of them.
pub spec fn Work.is_mispencilled(self, spot: Spot) -> Bool {
  @digit(spot) is none
    and not @has_mark(spot, @puzzle.original.digit(spot))
    and any digit: Digit { @has_mark(spot, digit) }
}

// Whether a digit shows this mark and no other.
pub spec fn Work.has_lone_mark(self, spot: Spot, digit: Digit) -> Bool {
  @digit(spot) is none and every other: Digit { @has_mark(spot, other) == (other == digit) }
}

pub fn Work.lone_mark(self, spot: Spot) -> Digit? {
  claim every digit: Digit { (result == digit) == @has_lone_mark(spot, digit) }

  if @marks(spot) is [digit] { digit } else { none }
}

// A line is judged by its digits alone, once it has them all.
pub fn Work.line_verdict(self, line: Line) -> Verdict {
  claim (result == :open) == any along: Index {
    any place: Place { @digit(line.spot(along, place)) is none }
  }

  claim if result != :open { (result == :exact) == @draft().adds_up(line) }
  claim if @is_right_so_far() { result != :wrong }

  first = @numeral(line, 0) else return :open
  second = @numeral(line, 1) else return :open
  third = @numeral(line, 2) else return :open
  total = @numeral(line, grid.totals) else return :open
  if first + second + third == total { :exact } else { :wrong }
}

// The game is won by making the sums exact, and that happens just when every digit is the original.
pub fn Work.is_restored(self) -> Bool {
  claim result == every spot: Spot { @digit(spot) == @puzzle.original.digit(spot) }

  for number in 0..spot_count {
    if @digit(grid.spot_at(number)) is none { return false }
  }

  draft = @draft()
  prove every spot: Spot { @digit(spot) == draft.digit(spot) } by {
    prove grid.spot_at(spot.number()) == spot
  }

  // The draft agrees with the stone, so if it's exact, then it's the puzzle's one answer.
  prove if draft.is_exact() {
    @puzzle.stone.is_restored_by(draft) and draft == @puzzle.original
  }

  draft.is_exact()
}

// A player is never left with a tick on every line and a stone that isn't restored, or the reverse.
pub proof fn ticks_win_the_game(work: Work) {
  claim work.is_restored() == every line: Line { work.line_verdict(line) == :exact }

  if every line: Line { work.line_verdict(line) == :exact } {
    prove every spot: Spot { work.digit(spot) is not none } by {
      prove work.line_verdict(:row(spot.row)) == :exact
        and Line.row(spot.row).spot(spot.column, spot.place) == spot
    }

    prove work.puzzle.stone.is_restored_by(work.draft())
  }
}

// What a line's numerals come to as they stand, once they have all their digits.
pub fn Work.sum(self, line: Line) -> Int? {
  first = try @numeral(line, 0)
  second = try @numeral(line, 1)
  third = try @numeral(line, 2)
  first + second + third
}

pub fn Work.offers_adding(self, line: Line) -> Bool {
  claim result
    == (every along in 0..3 {
      every place: Place { @digit(line.spot(along, place)) is not none }
    }
      and any place: Place { @puzzle.stone.is_worn(line.spot(grid.totals, place)) }
      and @line_verdict(line) != :exact)

  @sum(line) is not none
    and grid.all_places.any(place => @puzzle.stone.is_worn(line.spot(grid.totals, place)))
    and @line_verdict(line) != :exact
}

// Carves a line's sum on its total's worn digits, and notes its carries. Returns false, and changes
// nothing, if that isn't offered, or if the stone rules out any of what would be written.
pub fn Work.add_up(edit self, line: Line) -> Bool {
  spec found = old @puzzle.stone
  spec table = old @draft()
  spec added = table.numeral(line, 0) + table.numeral(line, 1) + table.numeral(line, 2)
  claim result
    == (old @offers_adding(line) and found.has_room(line, added) and every place: Place {
      if found.is_worn(line.spot(grid.totals, place)) { found.takes(line, added, place) }
    })

  claim if not result { identical(self, old self) }
  claim every place: Place {
    if result and found.is_worn(line.spot(grid.totals, place)) {
      @written_at(:digit(line.spot(grid.totals, place))) == digit_in(added, place)
    }
  }

  claim every place: Place {
    if result and found.largest_carry(line, place) > 0 {
      @written_at(:carry(line, place)) == table.carry(line, place)
    }
  }

  // It changes nothing but the line's total and the line's carries.
  claim @puzzle == old @puzzle and @pencilled == old @pencilled
  claim every unknown: Unknown {
    @written_at(unknown) == old @written_at(unknown) or any place: Place {
      unknown == :digit(line.spot(grid.totals, place))
        or (unknown == :carry(line, place) and found.largest_carry(line, place) > 0)
    }
  }

  // Right numerals are never refused. They give the true total and carries, whatever else is wrong.
  spec original = old @puzzle.original
  claim if old @offers_adding(line) and old @has_right_numerals(line) {
    result and every place: Place {
      @digit(line.spot(grid.totals, place)) == original.digit(line.spot(grid.totals, place))
        and if found.largest_carry(line, place) > 0 {
          @written_at(:carry(line, place)) == original.carry(line, place)
        }
    }
  }

  sum = @sum(line) else return false
  prove sum == added
  prove if @has_right_numerals(line) {
    sum == original.numeral(line, grid.totals)
      and every place: Place { table.carry(line, place) == original.carry(line, place) }
  }

  if not @offers_adding(line) { return false }
  if @puzzle.stone.misfit(line, sum) is some(:too_large | :ruled_out(_, _)) { return false }
  draft = @draft()

  // The digits fit, and so does any carry of these numerals. So no write below is refused.
  prove every place: Place {
    if found.largest_carry(line, place) > 0 {
      can_write(found, :carry(line, place), draft.carry(line, place))
    }
  }

  for place in 0..3 {
    invariant @puzzle == old @puzzle and @pencilled == old @pencilled
    invariant every unknown: Unknown {
      @written_at(unknown) == match unknown {
        :digit(at)
          if at.place < place and at == line.spot(grid.totals, at.place) and found.is_worn(at) =>
            some(digit_in(sum, at.place))
        :carry(other, done)
          if done < place and other == line and found.largest_carry(line, done) > 0 =>
            some(draft.carry(line, done))
        else => old @written_at(unknown)
      }
    }

    spot = line.spot(grid.totals, place)
    if @puzzle.stone.is_worn(spot) { _ = @write(:digit(spot), grid.digit_of(sum, place)) }
    if @puzzle.stone.largest_carry(line, place) > 0 {
      _ = @write(:carry(line, place), draft.carry(line, place))
    }
  }

  true
}

spec fn Work.has_right_numerals(self, line: Line) -> Bool {
  every along in 0..3 {
    every place: Place {
      @digit(line.spot(along, place)) == @puzzle.original.digit(line.spot(along, place))
    }
  }
}

// What has been written for an unknown, or else anything that the stone allows.
pub spec fn Work.leaves(self, unknown: Unknown, value: Digit) -> Bool {
  if @written_at(unknown) is some(written) {
    value == written
  } else {
    could_be(@puzzle.stone, unknown, value)
  }
}

// What the stone allows, narrowed to whatever has been written.
pub fn Work.options(self) -> Options {
  claim every unknown: Unknown {
    every value: Digit { result.of(unknown).has(value) == @leaves(unknown, value) }
  }

  claim every spot: Spot { result.is_open(:digit(spot)) == (@digit(spot) is none) }
  claim every line: Line {
    every place: Place {
      result.is_open(:carry(line, place)) == @lacks_note(line, place)
    }
  }

  claim if @is_right_so_far() { result.admit(@puzzle.original) }

  var options = Options(@puzzle.stone)
  for number in 0..unknown_count {
    invariant every other: Unknown {
      every value: Digit {
        options.of(other).has(value)
          == if other.number() < number {
            @leaves(other, value)
          } else {
            could_be(@puzzle.stone, other, value)
          }
      }
    }

    unknown = deduction.unknown_at(number)
    if @written_at(unknown) is some(value) { options.settle(unknown, value) }
  }

  prove every spot: Spot { options.is_open(:digit(spot)) == (@digit(spot) is none) } by {
    open_digit_is_missing(self, options, spot)
  }

  prove every line: Line {
    every place: Place {
      options.is_open(:carry(line, place)) == @lacks_note(line, place)
    }
  } by {
    open_carry_lacks_note(self, options, line, place)
  }

  options
}

// Whether an unknown shows pencil marks, and the value isn't one of them.
pub spec fn Work.crosses_off(self, unknown: Unknown, value: Digit) -> Bool {
  :digit(spot) = unknown else return false
  @digit(spot) is none
    and not @has_mark(spot, value)
    and any digit: Digit { @has_mark(spot, digit) }
}

// The options, narrowed to the pencil marks too. Hints reason from these, and ticks never do.
pub fn Work.pencilled_options(self) -> Options {
  claim every unknown: Unknown {
    every value: Digit {
      result.of(unknown).has(value)
        == (@leaves(unknown, value) and not @crosses_off(unknown, value))
    }
  }

  claim if @is_right_so_far() and every spot: Spot { not @is_mispencilled(spot) } {
    result.admit(@puzzle.original)
  }

  var options = @options()
  for number in 0..spot_count {
    invariant every other: Unknown {
      every value: Digit {
        options.of(other).has(value)
          == (@leaves(other, value)
            and not (other.number() < number and @crosses_off(other, value)))
      }
    }

    spot = grid.spot_at(number)
    marks = @marks(spot)
    if not marks.is_empty() { options.narrow(:digit(spot), marks) }
  }

  options
}

// Whether the carry into a place is still to be noted. It needs no note where there can't be one,
// as above the top place.
pub spec fn Work.lacks_note(self, line: Line, place: Int) -> Bool {
  0 <= place <= 2
    and @puzzle.stone.largest_carry(line, place) > 0
    and @written_at(:carry(line, place)) is none
}

spec fn Work.may_carry(self, line: Line, place: Int, value: Digit) -> Bool {
  if 0 <= place <= 2 { @leaves(:carry(line, place), value) } else { value == 0 }
}

// Whether a place's digits add up, with the carries that are noted, or could be.
spec fn Work.can_add_up(self, line: Line, place: Place) -> Bool {
  draft = @draft()
  added = draft.digit(line.spot(0, place))
    + draft.digit(line.spot(1, place))
    + draft.digit(line.spot(2, place))
  any carried in 0..=2 {
    any carried_out in 0..=2 {
      @may_carry(line, place, carried)
        and @may_carry(line, place + 1, carried_out)
        and carried + added == draft.digit(line.spot(grid.totals, place)) + 20 * carried_out
    }
  }
}

// A place is judged once it has all its digits, and is exact only when its carries are noted too.
pub fn Work.place_verdict(self, sum: PlaceSum) -> Verdict {
  spec has_digits = every along: Index { @digit(sum.line.spot(along, sum.place)) is not none }
  spec has_notes = not @lacks_note(sum.line, sum.place) and not @lacks_note(sum.line, sum.place + 1)
  claim (result == :exact) == (has_digits and has_notes and @can_add_up(sum.line, sum.place))
  claim (result == :wrong) == (has_digits and not @can_add_up(sum.line, sum.place))
  claim if @is_right_so_far() { result != :wrong }

  options = @options()
  proof place_adds_up(self, options, sum)
  if options.open_digits(sum) > 0 { return :open }
  if not options.can_balance(sum) { return :wrong }
  if options.is_open(sum.term(0)) or options.is_open(sum.term(5)) { :open } else { :exact }
}

// Marks never change a tick, a cross or the count, and never win a stone.
pub proof fn marks_decide_nothing(one: Work, other: Work) {
  require one.is_carved_like(other)
  claim every line: Line { one.line_verdict(line) == other.line_verdict(line) }
  claim every sum: PlaceSum { one.place_verdict(sum) == other.place_verdict(sum) }
  claim one.missing_spots() == other.missing_spots()
  claim one.is_restored() == other.is_restored()
}
