// The pencil's marks, which say what a digit could still be, and decide nothing.
part of work

// Whether a candidate is pencilled, even under a carving.
pub fn Work.has_mark(self, spot: Spot, digit: Digit) -> Bool { @pencilled[spot.number()][digit] }

spec fn Work.has_no_marks(self) -> Bool {
  every spot: Spot {
    every digit: Digit { not @has_mark(spot, digit) }
  }
}

// The pencil marks that show and count. A carving hides those under it.
pub fn Work.marks(self, spot: Spot) -> List<Digit> {
  claim every digit: Digit {
    result.has(digit) == (@digit(spot) is none and @has_mark(spot, digit))
  }

  claim deduction.is_ascending(result)

  if @digit(spot) is not none { return [] }
  all_digits.filter(digit => @has_mark(spot, digit))
}

// Returns false, and changes nothing, if the stone rules the digit out or there's a carving there.
pub fn Work.set_mark(edit self, spot: Spot, digit: Digit, is_marked: Bool) -> Bool {
  claim result == (@digit(spot) is none and @puzzle.stone.allows(spot, digit))
  claim @is_carved_like(old self)
  claim every other: Spot {
    every value: Digit {
      @has_mark(other, value)
        == if result and other == spot and value == digit {
          is_marked
        } else {
          old @has_mark(other, value)
        }
    }
  }

  if @digit(spot) is not none or not @puzzle.stone.allows(spot, digit) { return false }
  @pencilled[spot.number()][digit] = is_marked
  true
}

// Returns false, and changes nothing, if there's a carving there.
pub fn Work.mark_all(edit self, spot: Spot) -> Bool {
  claim result == (@digit(spot) is none)
  claim @is_carved_like(old self)
  claim every other: Spot {
    every value: Digit {
      @has_mark(other, value)
        == if result and other == spot {
          @puzzle.stone.allows(spot, value)
        } else {
          old @has_mark(other, value)
        }
    }
  }

  if @digit(spot) is not none { return false }
  var marks = [false; 20]
  for digit in 0..20 { marks[digit] = @puzzle.stone.allows(spot, digit) }
  @pencilled[spot.number()] = marks
  true
}

pub fn Work.erase_marks(edit self, spot: Spot) {
  claim @is_carved_like(old self)
  claim every other: Spot {
    every value: Digit {
      @has_mark(other, value) == (other != spot and old @has_mark(other, value))
    }
  }

  @pencilled[spot.number()] = [false; 20]
}

// Whether the two have the same stone, digits and carries, whatever is pencilled on them.
spec fn Work.is_carved_like(self, other: Work) -> Bool {
  @puzzle == other.puzzle and @written == other.written
}

// Whether a digit shows marks, and the true digit isn't one of them.
pub spec fn Work.is_mispencilled(self, spot: Spot) -> Bool {
  @digit(spot) is none
    and not @has_mark(spot, @puzzle.original.digit(spot))
    and any digit: Digit { @has_mark(spot, digit) }
}

// Whether a digit shows this mark and no other.
pub spec fn Work.has_lone_mark(self, spot: Spot, digit: Digit) -> Bool {
  @digit(spot) is none and every other: Digit { @has_mark(spot, other) == (other == digit) }
}

pub fn Work.lone_mark(self, spot: Spot) -> Digit? {
  claim every digit: Digit { (result == digit) == @has_lone_mark(spot, digit) }

  if @marks(spot) is [digit] { digit } else { none }
}

// Marks never change a tick, a cross or the count, and never win a stone.
pub proof fn marks_decide_nothing(one: Work, other: Work) {
  require one.is_carved_like(other)
  claim every line: Line { one.line_verdict(line) == other.line_verdict(line) }
  claim every sum: PlaceSum { one.place_verdict(sum) == other.place_verdict(sum) }
  claim one.missing_spots() == other.missing_spots()
  claim one.is_restored() == other.is_restored()
}
