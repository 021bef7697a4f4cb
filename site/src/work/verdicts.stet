// Ticks, crosses and the win.
part of work

pub type Verdict = open | exact | wrong

// A line is judged by its digits alone, once it has them all.
pub fn Work.line_verdict(self, line: Line) -> Verdict {
  claim (result == :open) == any along: Index {
    any place: Place { @digit(line.spot(along, place)) is none }
  }

  claim if result != :open { (result == :exact) == @draft().adds_up(line) }
  claim if @is_right_so_far() { result != :wrong }

  sum = @sum(line) else return :open
  total = @numeral(line, grid.totals) else return :open
  if sum == total { :exact } else { :wrong }
}

// The game is won by making the sums exact, and that happens just when every digit is the original.
pub fn Work.is_restored(self) -> Bool {
  claim result == every spot: Spot { @digit(spot) == @puzzle.original.digit(spot) }

  for number in 0..spot_count {
    if @digit(grid.spot_at(number)) is none { return false }
  }

  draft = @draft()
  prove every spot: Spot { @digit(spot) == draft.digit(spot) } by {
    prove grid.spot_at(spot.number()) == spot
  }

  // The draft agrees with the stone, so if it's exact, then it's the puzzle's one answer.
  prove if draft.is_exact() {
    @puzzle.stone.is_restored_by(draft) and draft == @puzzle.original
  }

  draft.is_exact()
}

// A player is never left with a tick on every line and a stone that isn't restored, or the reverse.
pub proof fn ticks_win_the_game(work: Work) {
  claim work.is_restored() == every line: Line { work.line_verdict(line) == :exact }

  if every line: Line { work.line_verdict(line) == :exact } {
    prove every spot: Spot { work.digit(spot) is not none } by {
      prove work.line_verdict(:row(spot.row)) == :exact
        and Line.row(spot.row).spot(spot.column, spot.place) == spot
    }

    prove work.puzzle.stone.is_restored_by(work.draft())
  }
}

// Whether the carry into a place is still to be noted. It needs no note where there can't be one,
// as above the top place.
pub spec fn Work.lacks_note(self, line: Line, place: Int) -> Bool {
  0 <= place <= 2
    and @puzzle.stone.largest_carry(line, place) > 0
    and @written_at(:carry(line, place)) is none
}

spec fn Work.may_carry(self, line: Line, place: Int, value: Digit) -> Bool {
  if 0 <= place <= 2 { @leaves(:carry(line, place), value) } else { value == 0 }
}

// Whether a place's digits add up, with the carries that are noted, or could be.
spec fn Work.can_add_up(self, line: Line, place: Place) -> Bool {
  draft = @draft()
  added = draft.digit(line.spot(0, place))
    + draft.digit(line.spot(1, place))
    + draft.digit(line.spot(2, place))
  any carried in 0..=2 {
    any carried_out in 0..=2 {
      @may_carry(line, place, carried)
        and @may_carry(line, place + 1, carried_out)
        and carried + added == draft.digit(line.spot(grid.totals, place)) + 20 * carried_out
    }
  }
}

// A place is judged once it has all its digits, and is exact only when its carries are noted too.
pub fn Work.place_verdict(self, sum: PlaceSum) -> Verdict {
  spec has_digits = every along: Index { @digit(sum.line.spot(along, sum.place)) is not none }
  spec has_notes = not @lacks_note(sum.line, sum.place) and not @lacks_note(sum.line, sum.place + 1)
  claim (result == :exact) == (has_digits and has_notes and @can_add_up(sum.line, sum.place))
  claim (result == :wrong) == (has_digits and not @can_add_up(sum.line, sum.place))
  claim if @is_right_so_far() { result != :wrong }

  options = @options()
  proof place_adds_up(self, options, sum)
  if options.open_digits(sum) > 0 { return :open }
  if not options.can_balance(sum) { return :wrong }
  if options.is_open(sum.term(carry_in_term)) or options.is_open(sum.term(carry_out_term)) {
    :open
  } else {
    :exact
  }
}
