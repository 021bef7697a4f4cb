// Reasoning about a stone as a person does: one place of one sum at a time, and with no guesses.
// The setter uses it to decide when to stop chipping, and hints use it to find the next step.
import ./carving { Digit }
import ./grid { Line, Place, Spot, Table, spot_count }
import ./stone { Stone }

part proofs/deduction

// Something to work out: a digit, or what a line carries into one of its places.
pub type Unknown = digit(Spot) | carry(Line, Place)

pub const unknown_count = 72
pub type UnknownNumber = Int where 0 <= it < unknown_count

pub fn Unknown.number(self) -> UnknownNumber {
  match self {
    :digit(spot) => spot.number()
    :carry(:row(row), place) => spot_count + row * 3 + place
    :carry(:column(column), place) => spot_count + 12 + column * 3 + place
  }
}

pub fn unknown_at(number: UnknownNumber) -> Unknown {
  claim result.number() == number

  if number < spot_count { return :digit(grid.spot_at(number)) }
  (line, place) = ((number - spot_count) / 3, number % 3)
  if line < 4 { :carry(:row(line), place) } else { :carry(:column(line - 4), place) }
}

pub const all_unknowns: List<Unknown> = List.filled_by(unknown_count, number => unknown_at(number))

pub fn Unknown.value_in(self, table: Table) -> Int {
  match self {
    :digit(spot) => table.digit(spot)
    :carry(line, place) => table.carry(line, place)
  }
}

// One place of one line's addition, such as the twenties of the first row.
pub data PlaceSum { line: Line, place: Place }

pub const all_sums: List<PlaceSum> =
  grid.all_lines.flat_map(line => { grid.all_places.map(place => PlaceSum { line, place }) })

// A place's terms are the carry in, three digits to add, the total's digit and the carry out.
pub type Term = Int where 0 <= it < 6

pub const carry_in_term = 0
pub const first_addend_term = 1
pub const total_term = 4
pub const carry_out_term = 5

pub fn PlaceSum.term(self, term: Term) -> Unknown {
  match term {
    deduction.carry_in_term => :carry(@line, @place)
    // The top place carries nothing out, so it borrows the carry into the ones, which is also 0.
    deduction.carry_out_term => :carry(@line, (@place + 1) % 3)
    else => :digit(@line.spot(term - first_addend_term, @place))
  }
}

// An exact sum balances in every place, which is why it can be worked a place at a time.
pub proof fn balances(table: Table, sum: PlaceSum) {
  require table.adds_up(sum.line)
  claim sum.term(0).value_in(table)
      + sum.term(1).value_in(table)
      + sum.term(2).value_in(table)
      + sum.term(3).value_in(table)
    == sum.term(4).value_in(table) + 20 * sum.term(5).value_in(table)
}

spec fn has_each_term(choices: [List<Digit>; 6], table: Table, sum: PlaceSum) -> Bool {
  every term in 0..6 { choices[term].has(sum.term(term).value_in(table)) }
}

// One way to fill in a place, with a value for each of its terms.
pub type Filling = [Digit; 6]

// What's carried in and the three digits come to the total's digit and the twenties carried out.
pub spec fn is_balanced(filling: Filling) -> Bool {
  filling[0] + filling[1] + filling[2] + filling[3] == filling[4] + 20 * filling[5]
}

spec fn is_picked_from(choices: [List<Digit>; 6], filling: Filling) -> Bool {
  every term in 0..6 { choices[term].has(filling[term]) }
}

// Whether one value can be picked for each term so that the place adds up.
fn can_balance(choices: [List<Digit>; 6]) -> Bool {
  claim result == any filling: Filling { is_picked_from(choices, filling) and is_balanced(filling) }
  claim every table: Table {
    every sum: PlaceSum {
      if table.adds_up(sum.line) and has_each_term(choices, table, sum) { result }
    }
  }

  prove every carried in choices[0] {
    every a in choices[1] {
      every b in choices[2] {
        every c in choices[3] {
          if choices[5].has((carried + a + b + c) / 20)
              and choices[4].has((carried + a + b + c) % 20) {
            any filling: Filling { is_picked_from(choices, filling) and is_balanced(filling) }
          }
        }
      }
    }
  } by {
    filling: Filling = [carried, a, b, c, (carried + a + b + c) % 20, (carried + a + b + c) / 20]
    prove is_picked_from(choices, filling) and is_balanced(filling)
  }

  choices[0].any(carried => choices[1].any(a => choices[2].any(b => choices[3].any(c => {
    added = carried + a + b + c
    choices[5].has(added / 20) and choices[4].has(added % 20)
  }))))
}

// The values that each unknown could still have. A carry is small enough to be a Digit too.
pub type Options { values: [List<Digit>; unknown_count] }
  claim every list in @values { is_ascending(list) }

pub spec fn is_ascending(list: [Digit]) -> Bool {
  every later in 0..list.size {
    every earlier in 0..later { list[earlier] < list[later] }
  }
}

pub fn Options.of(self, unknown: Unknown) -> read List<Digit> { @values[unknown.number()] }

pub fn Options.is_open(self, unknown: Unknown) -> Bool {
  claim result == any one in @of(unknown) {
    any other in @of(unknown) { one != other }
  }

  @values[unknown.number()].size > 1
}

pub spec fn Options.open_count(self) -> Int { @values.count(list => list.size > 1) }

// Whether the table is still possible, and adds up.
pub spec fn Options.admit(self, table: Table) -> Bool {
  table.is_exact()
    and every unknown: Unknown { @values[unknown.number()].has(unknown.value_in(table)) }
}

// Whether the filling adds up, and gives each term a value that it could still have.
pub spec fn Options.allow(self, sum: PlaceSum, filling: Filling) -> Bool {
  is_balanced(filling) and every term in 0..6 { @of(sum.term(term)).has(filling[term]) }
}

// What the stone says of an unknown, before any sum has been worked.
pub spec fn could_be(stone: Stone, unknown: Unknown, value: Digit) -> Bool {
  match unknown {
    :digit(spot) => stone.allows(spot, value)
    :carry(line, place) => value <= stone.largest_carry(line, place)
  }
}

pub fn first_options(stone: Stone, unknown: Unknown) -> List<Digit> {
  claim every value: Digit { result.has(value) == could_be(stone, unknown, value) }
  claim is_ascending(result)
  claim every table: Table {
    if stone.is_restored_by(table) { result.has(unknown.value_in(table)) }
  }

  match unknown {
    :digit(spot) => stone.candidates(spot)
    :carry(line, place) => List.filled_by(stone.largest_carry(line, place) + 1, carry => carry)
  }
}

// What the stone allows before any sum has been worked.
pub fn Options.new(stone: Stone) -> Options {
  claim every unknown: Unknown {
    every value: Digit {
      result.of(unknown).has(value) == could_be(stone, unknown, value)
    }
  }

  claim every table: Table {
    if stone.is_restored_by(table) { result.admit(table) }
  }

  var values: [List<Digit>; unknown_count] = [[]; unknown_count]
  for number in 0..unknown_count { values[number] = first_options(stone, unknown_at(number)) }
  Options { values }
}

pub fn Options.settle(edit self, unknown: Unknown, value: Digit) {
  claim @open_count() == (old self).open_count() - Int((old self).is_open(unknown))
  claim every other: Unknown {
    @of(other) == if other == unknown { [value] } else { (old self).of(other) }
  }

  claim every table: Table {
    if (old self).admit(table) and unknown.value_in(table) == value { @admit(table) }
  }

  @values[unknown.number()] = [value]
}

// Drops whichever of an unknown's values aren't among these.
pub fn Options.narrow(edit self, unknown: Unknown, kept: [Digit]) {
  claim every other: Unknown {
    every value: Digit {
      @of(other).has(value)
        == ((old self).of(other).has(value) and (other != unknown or kept.has(value)))
    }
  }

  @values[unknown.number()] = @of(unknown).filter(value => kept.has(value))
}

fn Options.choices(self, sum: PlaceSum) -> [List<Digit>; 6] {
  claim every term in 0..6 { result[term] == @of(sum.term(term)) }
  claim every table: Table {
    if @admit(table) { has_each_term(result, table, sum) }
  }

  [
    @of(sum.term(0)), @of(sum.term(1)), @of(sum.term(2)), @of(sum.term(3)), @of(sum.term(4)),
    @of(sum.term(5)),
  ]
}

pub fn Options.can_balance(self, sum: PlaceSum) -> Bool {
  claim result == any filling: Filling { @allow(sum, filling) }
  claim every table: Table {
    if @admit(table) { result }
  }

  can_balance(@choices(sum))
}

fn Options.can_balance_with(self, sum: PlaceSum, term: Term, value: Digit) -> Bool {
  claim if @of(sum.term(term)).has(value) {
    result == any filling: Filling { @allow(sum, filling) and filling[term] == value }
  }

  claim every table: Table {
    if @admit(table) and sum.term(term).value_in(table) == value { result }
  }

  var choices = @choices(sum)
  choices[term] = [value]

  can_balance(choices)
}

// The values of one term that let its place add up.
fn Options.workable(self, sum: PlaceSum, term: Term) -> List<Digit> {
  claim is_ascending(result)
  claim every value: Digit {
    result.has(value) == any filling: Filling { @allow(sum, filling) and filling[term] == value }
  }

  claim every table: Table {
    if @admit(table) { result.has(sum.term(term).value_in(table)) }
  }

  @of(sum.term(term)).filter(value => @can_balance_with(sum, term, value))
}

pub fn Options.open_digits(self, sum: PlaceSum) -> Int {
  claim result
    == Int(@is_open(sum.term(1)))
      + Int(@is_open(sum.term(2)))
      + Int(@is_open(sum.term(3)))
      + Int(@is_open(sum.term(4)))

  grid.all_indexes.count(along => @is_open(:digit(sum.line.spot(along, sum.place))))
}

// A place whose sum leaves just one value for one of its unknowns.
pub data Deduction { sum: PlaceSum, unknown: Unknown, value: Digit }

// Whether this place, taken by itself, can add up with that value for the term and with no other.
pub spec fn Options.force(self, sum: PlaceSum, term: Term, value: Digit) -> Bool {
  (any filling: Filling { @allow(sum, filling) }) and every filling: Filling {
    if @allow(sum, filling) { filling[term] == value }
  }
}

// A step that needs no guess: one place of one sum forces a value for something that was in doubt.
pub spec fn Options.offer(self, step: Deduction, most_open: Int) -> Bool {
  @is_open(step.unknown) and @open_digits(step.sum) <= most_open and any term in 0..6 {
    step.sum.term(term) == step.unknown and @force(step.sum, term, step.value)
  }
}

fn Options.forced_value(self, sum: PlaceSum, term: Term) -> Digit? {
  claim every value: Digit { (result == value) == @force(sum, term, value) }
  claim every table: Table {
    if @admit(table) and result is some(value) { sum.term(term).value_in(table) == value }
  }

  values = @workable(sum, term)
  prove if values.size > 1 {
    values[0] != values[1] and values.has(values[0]) and values.has(values[1])
  }

  if values is [value] { value } else { none }
}

// Every step that can be taken now, in the places that have at most `most_open` digits in doubt.
pub fn Options.deductions(self, most_open: Int) -> List<Deduction> {
  claim every step: Deduction { result.has(step) == @offer(step, most_open) }
  claim every table: Table {
    if @admit(table) {
      every step in result { step.unknown.value_in(table) == step.value }
    }
  }

  var found = List<Deduction>()
  for done, sum in all_sums {
    invariant every step: Deduction {
      found.has(step) == (all_sums[..done].has(step.sum) and @offer(step, most_open))
    }

    found.append(@deductions_in(sum, most_open))
  }

  found
}

fn Options.deductions_in(self, sum: PlaceSum, most_open: Int) -> List<Deduction> {
  claim every step: Deduction {
    result.has(step) == (step.sum == sum and @offer(step, most_open))
  }

  claim every table: Table {
    if @admit(table) {
      every step in result { step.unknown.value_in(table) == step.value }
    }
  }

  var found = List<Deduction>()
  if @open_digits(sum) > most_open { return found }
  for term in 0..6 {
    invariant every step: Deduction {
      found.has(step)
        == (step.sum == sum and @is_open(step.unknown) and any done in 0..term {
          sum.term(done) == step.unknown and @force(sum, done, step.value)
        })
    }

    unknown = sum.term(term)
    if @is_open(unknown) and @forced_value(sum, term) is some(value) {
      found.push(Deduction { sum, unknown, value })
    }
  }

  found
}

fn Options.take_steps(edit self, steps: [Deduction]) {
  proved require every step in steps { @is_open(step.unknown) }
  claim every unknown: Unknown {
    @of(unknown) == (old self).of(unknown)
      or any step in steps { step.unknown == unknown and @of(unknown) == [step.value] }
  }

  claim if not steps.is_empty() { @open_count() < (old self).open_count() }

  for step in steps { @settle(step.unknown, step.value) }
}

fn Options.has_every_digit(self) -> Bool {
  claim result == every spot: Spot { @of(:digit(spot)).size == 1 }
  claim every one: Table {
    every other: Table {
      if result and @admit(one) and @admit(other) { one == other }
    }
  }

  prove every number in 0..spot_count { Unknown.digit(grid.spot_at(number)).number() == number }
  @values[..spot_count].all(values => values.size == 1)
}

// Whether an unknown is a digit, or a carry into or out of a place that has a digit in doubt.
pub spec fn Options.bears_on_a_digit(self, unknown: Unknown) -> Bool {
  :carry(line, place) = unknown else return true
  any near: Place {
    place - 1 <= near <= place and @open_digits(PlaceSum { line, place: near }) > 0
  }
}

// Whether a restorer could have come to these options without a mistake, in whatever order.
pub spec fn Options.are_on_the_way(self, stone: Stone, table: Table) -> Bool {
  @admit(table) and every unknown: Unknown {
    every value in @of(unknown) { could_be(stone, unknown, value) }
  }
}

// Whether a digit is in doubt, and no forced step would help.
pub spec fn Options.are_stuck(self, most_open: Int) -> Bool {
  (any spot: Spot { @is_open(:digit(spot)) })
    and not any step: Deduction { @offer(step, most_open) and @bears_on_a_digit(step.unknown) }
}

// Whatever a restorer has rightly found so far, there's a forced step to take next. This says
// nothing of how the solver works, and a stone with one answer that has to be guessed doesn't meet
// it.
pub spec fn needs_no_guess(stone: Stone, most_open: Int) -> Bool {
  every options: Options {
    every table: Table {
      if options.are_on_the_way(stone, table) { not options.are_stuck(most_open) }
    }
  }
}

// Whether such steps, taken one after another, recover every digit.
pub fn is_deducible(stone: Stone, most_open: Int) -> Bool {
  claim terminates
  claim never panics
  claim if any table: Table { stone.is_restored_by(table) } {
    result == needs_no_guess(stone, most_open)
  }

  claim if result {
    every one: Table {
      every other: Table {
        if stone.is_restored_by(one) and stone.is_restored_by(other) { one == other }
      }
    }
  }

  var options = Options(stone)
  loop {
    decreases options.open_count()

    // The solver makes no mistake.
    invariant every table: Table {
      if stone.is_restored_by(table) { options.are_on_the_way(stone, table) }
    }

    // The solver gets no further than any restorer who is stuck.
    invariant options.are_behind_the_stuck(stone, most_open)

    steps = options.deductions(most_open)
    if steps.is_empty() { break }
    spec before = options
    options.take_steps(steps)
    proof stays_behind_the_stuck(stone, most_open, before, options)
  }

  proof settles_the_question(stone, most_open, options)
  options.has_every_digit()
}
