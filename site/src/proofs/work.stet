part of work

// Lemmas that say what a Work's options mean, in terms of the player's digits and carries.

spec fn Work.has_options(self, options: Options) -> Bool {
  every unknown: Unknown {
    every value: Digit { options.of(unknown).has(value) == @leaves(unknown, value) }
  }
}

proof fn open_digit_is_missing(work: Work, options: Options, spot: Spot) {
  require work.has_options(options)
  claim options.is_open(:digit(spot)) == (work.digit(spot) is none)
  claim if work.digit(spot) is some(digit) {
    every value: Digit { options.of(:digit(spot)).has(value) == (value == digit) }
  }
}

proof fn open_carry_lacks_note(work: Work, options: Options, line: Line, place: Place) {
  require work.has_options(options)
  claim options.is_open(:carry(line, place)) == work.lacks_note(line, place)

  prove if work.lacks_note(line, place) {
    options.of(:carry(line, place)).has(0) and options.of(:carry(line, place)).has(1)
  }
}

proof fn place_adds_up(work: Work, options: Options, sum: PlaceSum) {
  require work.has_options(options)
  claim if every along: Index { work.digit(sum.line.spot(along, sum.place)) is not none } {
    options.can_balance(sum) == work.can_add_up(sum.line, sum.place)
  }

  if not every along: Index { work.digit(sum.line.spot(along, sum.place)) is not none } { return }
  (line, place, draft) = (sum.line, sum.place, work.draft())
  (a, b, c, total) =
    (line.spot(0, place), line.spot(1, place), line.spot(2, place), line.spot(3, place))
  open_digit_is_missing(work, options, a)
  open_digit_is_missing(work, options, b)
  open_digit_is_missing(work, options, c)
  open_digit_is_missing(work, options, total)
  prove every value: Digit {
    options.of(sum.term(carry_in_term)).has(value) == work.may_carry(line, place, value)
  }

  prove every value: Digit {
    options.of(sum.term(carry_out_term)).has(value) == work.may_carry(line, place + 1, value)
  }

  prove every filling: Filling {
    if options.allow(sum, filling) { work.can_add_up(line, place) }
  } by {
    prove work.may_carry(line, place, filling[carry_in_term])
      and work.may_carry(line, place + 1, filling[carry_out_term])
  }

  prove every carried in 0..=2 {
    every out in 0..=2 {
      if work.may_carry(line, place, carried)
          and work.may_carry(line, place + 1, out)
          and carried + draft.digit(a) + draft.digit(b) + draft.digit(c)
            == draft.digit(total) + 20 * out {
        options.can_balance(sum)
      }
    }
  } by {
    prove options.allow(sum, [
      carried,
      draft.digit(a),
      draft.digit(b),
      draft.digit(c),
      draft.digit(total),
      out,
    ])
  }
}

// The steps of `Work.add_up`.

// A line's sum is that of the draft's numerals. If they're right, so are it and its carries.
proof fn sums_the_draft(work: Work, line: Line, sum: Int) {
  require work.sum(line) == sum

  spec draft = work.draft()
  spec original = work.puzzle.original
  claim sum == draft.numeral(line, 0) + draft.numeral(line, 1) + draft.numeral(line, 2)
  claim if work.has_right_numerals(line) {
    sum == original.numeral(line, grid.totals)
      and every place: Place { draft.carry(line, place) == original.carry(line, place) }
  }
}

// Whatever the numerals are, the stone takes a note of each carry that it asks for.
proof fn carries_fit(work: Work, line: Line) {
  claim every place: Place {
    if work.puzzle.stone.largest_carry(line, place) > 0 {
      can_write(work.puzzle.stone, :carry(line, place), work.draft().carry(line, place))
    }
  }
}

// Whether this is `before`, with the sum's digits and carries written in the places below `height`.
spec fn Work.is_added_up_below(self, height: Int, before: Work, line: Line, sum: Int) -> Bool {
  found = before.puzzle.stone
  @puzzle == before.puzzle and @pencilled == before.pencilled and every unknown: Unknown {
    @written_at(unknown) == match unknown {
      :digit(at)
        if at.place < height and at == line.spot(grid.totals, at.place) and found.is_worn(at) =>
          some(digit_in(sum, at.place))
      :carry(other, done)
        if done < height and other == line and found.largest_carry(line, done) > 0 =>
          some(before.draft().carry(line, done))
      else => before.written_at(unknown)
    }
  }
}
