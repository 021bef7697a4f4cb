// Reasoning about a stone as a person does: one place of one sum at a time, and with no guesses.
// The setter uses it to decide when to stop chipping, and hints use it to find the next step.
import ./grid { Line, Place, Spot, Table, spot_count }
import ./stone { Stone }

// Something to work out: a digit, or what a line carries into one of its places.
pub type Unknown = digit(Spot) | carry(Line, Place)

pub const unknown_count = 72
pub type UnknownNumber = Int where 0 <= it < unknown_count

pub fn Unknown.number(self) -> UnknownNumber {
  match self {
    :digit(spot) => spot.number()
    :carry(:row(row), place) => spot_count + row * 3 + place
    :carry(:column(column), place) => spot_count + 12 + column * 3 + place
  }
}

pub fn unknown_at(number: UnknownNumber) -> Unknown {
  claim result.number() == number

  if number < spot_count { return :digit(grid.spot_at(number)) }
  (line, place) = ((number - spot_count) / 3, number % 3)
  if line < 4 { :carry(:row(line), place) } else { :carry(:column(line - 4), place) }
}

pub const all_unknowns: List<Unknown> = List.filled_by(unknown_count, number => unknown_at(number))

pub fn Unknown.value_in(self, table: Table) -> Int {
  match self {
    :digit(spot) => table.digit(spot)
    :carry(line, place) => table.carry(line, place)
  }
}

// One place of one line's addition, such as the twenties of the first row.
pub data PlaceSum { line: Line, place: Place }

pub const all_sums: List<PlaceSum> =
  grid.all_lines.flat_map(line => { grid.all_places.map(place => PlaceSum { line, place }) })

// A place's terms are the carry in, three digits to add, the total's digit and the carry out.
pub type Term = Int where 0 <= it < 6

pub fn PlaceSum.term(self, term: Term) -> Unknown {
  match term {
    0 => :carry(@line, @place)
    // The top place carries nothing out, so it borrows the carry into the ones, which is also 0.
    5 => :carry(@line, (@place + 1) % 3)
    else => :digit(@line.spot(term - 1, @place))
  }
}

// An exact sum balances in every place, which is why it can be worked a place at a time.
pub proof fn balances(table: Table, sum: PlaceSum) {
  require table.adds_up(sum.line)
  claim sum.term(0).value_in(table)
      + sum.term(1).value_in(table)
      + sum.term(2).value_in(table)
      + sum.term(3).value_in(table)
    == sum.term(4).value_in(table) + 20 * sum.term(5).value_in(table)
}

spec fn has_each_term(choices: [List<Int>; 6], table: Table, sum: PlaceSum) -> Bool {
  every term in 0..6 { choices[term].has(sum.term(term).value_in(table)) }
}

// Whether one value can be picked for each term so that the place adds up.
fn can_balance(choices: [List<Int>; 6]) -> Bool {
  claim every table: Table {
    every sum: PlaceSum {
      if table.adds_up(sum.line) and has_each_term(choices, table, sum) { result }
    }
  }

  choices[0].any(carried => choices[1].any(a => choices[2].any(b => choices[3].any(c => {
    added = carried + a + b + c
    choices[5].has(added / 20) and choices[4].has(added % 20)
  }))))
}

// The values that each unknown could still have.
pub type Options { values: [List<Int>; unknown_count] }

pub fn Options.of(self, unknown: Unknown) -> read List<Int> { @values[unknown.number()] }

pub fn Options.is_open(self, unknown: Unknown) -> Bool { @values[unknown.number()].size > 1 }

// Whether the table is still possible, and adds up.
pub spec fn Options.admit(self, table: Table) -> Bool {
  table.is_exact()
    and every unknown: Unknown { @values[unknown.number()].has(unknown.value_in(table)) }
}

pub fn first_options(stone: Stone, unknown: Unknown) -> List<Int> {
  claim every table: Table {
    if stone.is_restored_by(table) { result.has(unknown.value_in(table)) }
  }

  match unknown {
    :digit(spot) => stone.candidates(spot)
    :carry(line, place) => List.filled_by(stone.largest_carry(line, place) + 1, carry => carry)
  }
}

// What the stone allows before any sum has been worked.
pub fn Options.new(stone: Stone) -> Options {
  claim every table: Table {
    if stone.is_restored_by(table) { result.admit(table) }
  }

  var values: [List<Int>; unknown_count] = [[]; unknown_count]
  for number in 0..unknown_count { values[number] = first_options(stone, unknown_at(number)) }
  Options { values }
}

pub fn Options.settle(edit self, unknown: Unknown, value: Int) {
  claim every table: Table {
    if (old self).admit(table) and unknown.value_in(table) == value { @admit(table) }
  }

  @values[unknown.number()] = [value]
}

fn Options.choices(self, sum: PlaceSum) -> [List<Int>; 6] {
  claim every table: Table {
    if @admit(table) { has_each_term(result, table, sum) }
  }

  [
    @of(sum.term(0)), @of(sum.term(1)), @of(sum.term(2)), @of(sum.term(3)), @of(sum.term(4)),
    @of(sum.term(5)),
  ]
}

pub fn Options.can_balance(self, sum: PlaceSum) -> Bool {
  claim every table: Table {
    if @admit(table) { result }
  }

  can_balance(@choices(sum))
}

fn Options.can_balance_with(self, sum: PlaceSum, term: Term, value: Int) -> Bool {
  claim every table: Table {
    if @admit(table) and sum.term(term).value_in(table) == value { result }
  }

  var choices = @choices(sum)
  choices[term] = [value]

  can_balance(choices)
}

// The values of one term that let its place add up.
fn Options.workable(self, sum: PlaceSum, term: Term) -> List<Int> {
  claim every table: Table {
    if @admit(table) { result.has(sum.term(term).value_in(table)) }
  }

  @of(sum.term(term)).filter(value => @can_balance_with(sum, term, value))
}

pub fn Options.open_digits(self, sum: PlaceSum) -> Int {
  grid.all_indexes.count(along => @is_open(:digit(sum.line.spot(along, sum.place))))
}

// A place whose sum leaves just one value for one of its unknowns.
pub data Deduction { sum: PlaceSum, unknown: Unknown, value: Int }

// Every step that can be taken now, in the places that have at most `most_open` digits in doubt.
pub fn Options.deductions(self, most_open: Int) -> List<Deduction> {
  claim every table: Table {
    if @admit(table) {
      every step in result { step.unknown.value_in(table) == step.value }
    }
  }

  var found = List<Deduction>()
  for sum in all_sums {
    if @open_digits(sum) > most_open { continue }
    for term in 0..6 {
      unknown = sum.term(term)
      if @is_open(unknown) and @workable(sum, term) is [value] {
        found.push(Deduction { sum, unknown, value })
      }
    }
  }

  found
}

fn Options.has_every_digit(self) -> Bool {
  claim every one: Table {
    every other: Table {
      if result and @admit(one) and @admit(other) { one == other }
    }
  }

  prove every number in 0..spot_count { Unknown.digit(grid.spot_at(number)).number() == number }
  @values[..spot_count].all(values => values.size == 1)
}

// Whether such steps, taken one after another, recover every digit.
pub fn is_deducible(stone: Stone, most_open: Int) -> Bool {
  claim if result {
    every one: Table {
      every other: Table {
        if stone.is_restored_by(one) and stone.is_restored_by(other) { one == other }
      }
    }
  }

  var options = Options(stone)
  loop {
    invariant every table: Table {
      if stone.is_restored_by(table) { options.admit(table) }
    }

    steps = options.deductions(most_open)
    if steps.is_empty() { break }
    for step in steps { options.settle(step.unknown, step.value) }
  }

  options.has_every_digit()
}
