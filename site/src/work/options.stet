// What each digit and carry could still be, which the hints and a place's tick reason from.
part of work

// What has been written for an unknown, or else anything that the stone allows.
pub spec fn Work.leaves(self, unknown: Unknown, value: Digit) -> Bool {
  if @written_at(unknown) is some(written) {
    value == written
  } else {
    could_be(@puzzle.stone, unknown, value)
  }
}

// What the stone allows, narrowed to whatever has been written.
pub fn Work.options(self) -> Options {
  claim every unknown: Unknown {
    every value: Digit { result.of(unknown).has(value) == @leaves(unknown, value) }
  }

  claim every spot: Spot { result.is_open(:digit(spot)) == (@digit(spot) is none) }
  claim every line: Line {
    every place: Place {
      result.is_open(:carry(line, place)) == @lacks_note(line, place)
    }
  }

  claim if @is_right_so_far() { result.admit(@puzzle.original) }

  var options = Options(@puzzle.stone)
  for number in 0..unknown_count {
    invariant every other: Unknown {
      every value: Digit {
        options.of(other).has(value)
          == if other.number() < number {
            @leaves(other, value)
          } else {
            could_be(@puzzle.stone, other, value)
          }
      }
    }

    unknown = deduction.unknown_at(number)
    if @written_at(unknown) is some(value) { options.settle(unknown, value) }
  }

  prove every spot: Spot { options.is_open(:digit(spot)) == (@digit(spot) is none) } by {
    open_digit_is_missing(self, options, spot)
  }

  prove every line: Line {
    every place: Place {
      options.is_open(:carry(line, place)) == @lacks_note(line, place)
    }
  } by {
    open_carry_lacks_note(self, options, line, place)
  }

  options
}

// Whether an unknown shows pencil marks, and the value isn't one of them.
pub spec fn Work.crosses_off(self, unknown: Unknown, value: Digit) -> Bool {
  :digit(spot) = unknown else return false
  @digit(spot) is none
    and not @has_mark(spot, value)
    and any digit: Digit { @has_mark(spot, digit) }
}

// The options, narrowed to the pencil marks too. Hints reason from these, and ticks never do.
pub fn Work.pencilled_options(self) -> Options {
  claim every unknown: Unknown {
    every value: Digit {
      result.of(unknown).has(value)
        == (@leaves(unknown, value) and not @crosses_off(unknown, value))
    }
  }

  claim if @is_right_so_far() and every spot: Spot { not @is_mispencilled(spot) } {
    result.admit(@puzzle.original)
  }

  var options = @options()
  for number in 0..spot_count {
    invariant every other: Unknown {
      every value: Digit {
        options.of(other).has(value)
          == (@leaves(other, value)
            and not (other.number() < number and @crosses_off(other, value)))
      }
    }

    spot = grid.spot_at(number)
    marks = @marks(spot)
    if not marks.is_empty() { options.narrow(:digit(spot), marks) }
  }

  options
}
