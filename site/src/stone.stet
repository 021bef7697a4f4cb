// The monument as it is found: all that a restorer has to go on.
import ./carving { Digit, Face, Patch }
import ./grid { Index, Line, Place, Spot, Table, all_places, all_spots, spot_count, totals }

// A spot that was never carved has no face. Carvers left off leading zeros, as we do.
pub data Stone { faces: [Face?; spot_count] }

pub fn Stone.carved(table: Table) -> Stone {
  claim every spot: Spot {
    every digit: Digit { result.allows(spot, digit) == (digit == table.digit(spot)) }
  }

  claim every spot: Spot { not result.is_worn(spot) }

  // Leading zeros are left off, and nothing else is.
  claim every spot: Spot { result.is_carved(spot) == is_significant(table, spot) }

  var faces: [Face?; spot_count] = [none; spot_count]
  for number in 0..spot_count {
    invariant every done in 0..number { shows_only(faces[done], table.digits[done]) }

    faces[number] = fresh_face(table, grid.spot_at(number))
  }

  Stone { faces }
}

fn fresh_face(table: Table, spot: Spot) -> Face? {
  claim shows_only(result, table.digit(spot))
  claim (result is not none) == is_significant(table, spot)

  if table.numeral(:row(spot.row), spot.column) < grid.place_values[spot.place] { return none }
  Face.carved(table.digit(spot))
}

pub spec fn is_significant(table: Table, spot: Spot) -> Bool {
  any place: Place {
    place >= spot.place and table.digit(Spot { ..spot, place }) > 0
  }
}

spec fn shows_only(face: Face?, carved: Digit) -> Bool {
  if face is some(whole) {
    not whole.is_worn() and every digit: Digit { whole.allows(digit) == (digit == carved) }
  } else {
    carved == 0
  }
}

pub fn Stone.face(self, spot: Spot) -> Face? { @faces[spot.number()] }

pub fn Stone.is_carved(self, spot: Spot) -> Bool { @faces[spot.number()] is not none }

pub fn Stone.is_worn(self, spot: Spot) -> Bool {
  @faces[spot.number()] is some(face) and face.is_worn()
}

pub fn Stone.worn_spots(self) -> List<Spot> {
  claim every spot: Spot { result.has(spot) == @is_worn(spot) }

  prove every spot: Spot { all_spots[spot.number()] == spot }
  all_spots.filter(spot => @is_worn(spot))
}

pub fn Stone.allows(self, spot: Spot, digit: Digit) -> Bool {
  if @faces[spot.number()] is some(face) { face.allows(digit) } else { digit == 0 }
}

pub fn Stone.candidates(self, spot: Spot) -> List<Digit> {
  claim every digit: Digit { result.has(digit) == @allows(spot, digit) }
  claim every later in 0..result.size {
    every earlier in 0..later { result[earlier] < result[later] }
  }

  var allowed = List<Digit>()
  for digit in 0..20 {
    if @allows(spot, digit) { allowed.push(digit) }
  }

  allowed
}

// Whether what survives of a digit could be read in more than one way.
pub fn Stone.is_in_doubt(self, spot: Spot) -> Bool {
  claim result == any one: Digit {
    any other: Digit { one != other and @allows(spot, one) and @allows(spot, other) }
  }

  allowed = @candidates(spot)
  prove if allowed.size > 1 {
    allowed[0] != allowed[1] and @allows(spot, allowed[0]) and @allows(spot, allowed[1])
  }

  allowed.size > 1
}

pub fn Stone.chipped(self, spot: Spot, lost: [Patch]) -> Stone {
  // Wear can hide what was carved, but never contradicts it.
  claim every other: Spot {
    every digit: Digit {
      if @allows(other, digit) { result.allows(other, digit) }
    }
  }

  // Only those patches of that face are lost.
  claim every other: Spot {
    result.face(other)
      == if other == spot and @face(spot) is some(face) {
        some(face.without(lost))
      } else {
        @face(other)
      }
  }

  var faces = @faces
  if @faces[spot.number()] is some(face) { faces[spot.number()] = face.without(lost) }
  Stone { faces }
}

// What the puzzle asks for: a table whose sums are exact, and which agrees with all the stone.
pub spec fn Stone.is_restored_by(self, table: Table) -> Bool {
  table.is_exact() and every spot: Spot { @allows(spot, table.digit(spot)) }
}

// Whether a numeral is carved as high as this place.
pub fn Stone.reaches(self, line: Line, along: Index, place: Place) -> Bool {
  (place == 0 and @is_carved(line.spot(along, 0)))
    or (place <= 1 and @is_carved(line.spot(along, 1)))
    or @is_carved(line.spot(along, 2))
}

// Two numerals can carry one twenty into a place, and three can carry two.
pub fn Stone.largest_carry(self, line: Line, place: Place) -> Int {
  claim 0 <= result <= 2
  claim every table: Table {
    if @is_restored_by(table) { table.carry(line, place) <= result }
  }

  // Nobody is asked for a carry into the ones or above the total, or offered 2 for two numerals.
  claim (result > 0)
    == (place > 0
      and any higher: Place { higher >= place and @is_carved(line.spot(totals, higher)) })

  claim if result == 2 {
    any third: Place { @is_carved(line.spot(2, third)) }
  }

  if place == 0 or not @reaches(line, totals, place) { return 0 }
  if @reaches(line, 2, 0) { 2 } else { 1 }
}

// Why a number can't be a line's total. A digit of it is `ruled_out` by a worn face, or `differs`
// from one that's whole.
pub type Misfit = too_large | ruled_out(Place, Digit) | differs(Place, Digit)

// The claims about sums use this, and the code uses `grid.digit_of`. They're alike but kept apart,
// so that a slip in one is caught by the other. This one also takes a number that's too large.
pub spec fn digit_in(number: Int, place: Place) -> Int {
  match place {
    0 => number % 20
    1 => number / 20 % 20
    else => number / 400
  }
}

// Whether a line's total is carved as high as this number would be.
pub spec fn Stone.has_room(self, line: Line, number: Int) -> Bool {
  number < 8000 and every place: Place {
    if number >= grid.place_values[place] { @reaches(line, totals, place) }
  }
}

// Whether this place of a line's total could hold the number's digit.
pub spec fn Stone.takes(self, line: Line, number: Int, place: Place) -> Bool {
  any digit: Digit {
    digit == digit_in(number, place) and @allows(line.spot(totals, place), digit)
  }
}

// The gravest reason, or none if the number agrees with all that survives of the total.
pub fn Stone.misfit(self, line: Line, number: Int) -> Misfit? {
  require number >= 0
  claim (result == :too_large) == not @has_room(line, number)
  claim (result is some(:ruled_out(_, _)))
    == (@has_room(line, number) and any place: Place {
      @is_worn(line.spot(totals, place)) and not @takes(line, number, place)
    })

  claim (result is none)
    == (@has_room(line, number) and every place: Place { @takes(line, number, place) })

  // The digit that's blamed is the number's own, and does clash with the stone.
  claim if result is some(:ruled_out(place, digit) | :differs(place, digit)) {
    digit == digit_in(number, place) and not @takes(line, number, place)
  }

  height = all_places.count(place => @reaches(line, totals, place))
  if number >= 20.pow(height) { return :too_large }
  var misfit: Misfit? = none
  for place in all_places {
    (spot, digit) = (line.spot(totals, place), grid.digit_of(number, place))
    if @allows(spot, digit) { continue }
    if @is_worn(spot) { return :ruled_out(place, digit) }
    if misfit is none { misfit = :differs(place, digit) }
  }

  misfit
}
