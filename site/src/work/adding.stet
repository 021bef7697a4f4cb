// Adding up a line for the player.
part of work

pub fn Work.offers_adding(self, line: Line) -> Bool {
  claim result
    == (every along in 0..3 {
      every place: Place { @digit(line.spot(along, place)) is not none }
    }
      and any place: Place { @puzzle.stone.is_worn(line.spot(grid.totals, place)) }
      and @line_verdict(line) != :exact)

  @sum(line) is not none
    and grid.all_places.any(place => @puzzle.stone.is_worn(line.spot(grid.totals, place)))
    and @line_verdict(line) != :exact
}

// Carves a line's sum on its total's worn digits, and notes its carries. Returns false, and changes
// nothing, if that isn't offered, or if the stone rules out any of what would be written.
pub fn Work.add_up(edit self, line: Line) -> Bool {
  spec found = old @puzzle.stone
  spec table = old @draft()
  spec added = table.numeral(line, 0) + table.numeral(line, 1) + table.numeral(line, 2)
  claim result
    == (old @offers_adding(line) and found.has_room(line, added) and every place: Place {
      if found.is_worn(line.spot(grid.totals, place)) { found.takes(line, added, place) }
    })

  claim if not result { identical(self, old self) }
  claim every place: Place {
    if result and found.is_worn(line.spot(grid.totals, place)) {
      @written_at(:digit(line.spot(grid.totals, place))) == digit_in(added, place)
    }
  }

  claim every place: Place {
    if result and found.largest_carry(line, place) > 0 {
      @written_at(:carry(line, place)) == table.carry(line, place)
    }
  }

  // It changes nothing but the line's total and the line's carries.
  claim @puzzle == old @puzzle and @pencilled == old @pencilled
  claim every unknown: Unknown {
    @written_at(unknown) == old @written_at(unknown) or any place: Place {
      unknown == :digit(line.spot(grid.totals, place))
        or (unknown == :carry(line, place) and found.largest_carry(line, place) > 0)
    }
  }

  // Right numerals are never refused. They give the true total and carries, whatever else is wrong.
  spec original = old @puzzle.original
  claim if old @offers_adding(line) and old @has_right_numerals(line) {
    result and every place: Place {
      @digit(line.spot(grid.totals, place)) == original.digit(line.spot(grid.totals, place))
        and if found.largest_carry(line, place) > 0 {
          @written_at(:carry(line, place)) == original.carry(line, place)
        }
    }
  }

  sum = @sum(line) else return false
  proof sums_the_draft(self, line, sum)
  if not @offers_adding(line) { return false }
  if @puzzle.stone.misfit(line, sum) is some(:too_large | :ruled_out(_, _)) { return false }

  // The digits fit, and so does any carry of these numerals. So no write below is refused.
  proof carries_fit(self, line)
  draft = @draft()
  for place in 0..3 {
    invariant @is_added_up_below(place, old self, line, sum)

    spot = line.spot(grid.totals, place)
    if @puzzle.stone.is_worn(spot) { _ = @write(:digit(spot), grid.digit_of(sum, place)) }
    if @puzzle.stone.largest_carry(line, place) > 0 {
      _ = @write(:carry(line, place), draft.carry(line, place))
    }
  }

  true
}

spec fn Work.has_right_numerals(self, line: Line) -> Bool {
  every along in 0..3 {
    every place: Place {
      @digit(line.spot(along, place)) == @puzzle.original.digit(line.spot(along, place))
    }
  }
}
