part of deduction

// Why the order of the steps doesn't matter. Suppose that some restorer is stuck. The solver starts
// with all of that restorer's doubts, and can't lose one of them that bears on a digit, since the
// step that did so would be forced for the restorer too. So then the solver can't finish either.

spec fn Options.cover(self, other: Options) -> Bool {
  every unknown: Unknown {
    if other.bears_on_a_digit(unknown) {
      every value in other.of(unknown) { @of(unknown).has(value) }
    }
  }
}

spec fn Options.are_behind_the_stuck(self, stone: Stone, most_open: Int) -> Bool {
  every stuck: Options {
    every table: Table {
      if stuck.are_on_the_way(stone, table) and stuck.are_stuck(most_open) { @cover(stuck) }
    }
  }
}

spec fn true_filling(table: Table, sum: PlaceSum) -> Filling {
  [
    sum.term(0).value_in(table), sum.term(1).value_in(table), sum.term(2).value_in(table),
    sum.term(3).value_in(table), sum.term(4).value_in(table), sum.term(5).value_in(table),
  ]
}

proof fn allows_the_truth(options: Options, table: Table, sum: PlaceSum) {
  require options.admit(table)
  claim options.allow(sum, true_filling(table, sum))
  claim every term in 0..6 {
    true_filling(table, sum)[term] == sum.term(term).value_in(table)
  }

  balances(table, sum)
}

proof fn restores(options: Options, stone: Stone, table: Table) {
  require options.are_on_the_way(stone, table)
  claim stone.is_restored_by(table)

  prove every spot: Spot { stone.allows(spot, table.digit(spot)) } by {
    prove options.of(:digit(spot)).has(table.digit(spot))
  }
}

// While a place has a digit in doubt, each of its terms bears on that digit.
proof fn cover_allows(
  solver: Options,
  other: Options,
  stone: Stone,
  table: Table,
  sum: PlaceSum,
  filling: Filling,
) {
  require solver.admit(table), solver.cover(other), other.are_on_the_way(stone, table)
  require other.open_digits(sum) > 0, other.allow(sum, filling)
  claim solver.allow(sum, filling)

  // The top place's carry out is the exception, but it's 0 for everyone.
  if sum.place == 2 {
    prove could_be(stone, sum.term(carry_out_term), filling[carry_out_term])
    prove filling[carry_out_term] == sum.term(carry_out_term).value_in(table)
  }
}

// A step that's forced for the solver is forced for anyone who knows as much.
proof fn is_offered_too(
  solver: Options,
  other: Options,
  stone: Stone,
  table: Table,
  step: Deduction,
  most_open: Int,
) {
  require solver.admit(table), solver.cover(other), other.are_on_the_way(stone, table)
  require solver.offer(step, most_open)
  claim step.value == step.unknown.value_in(table)
  claim if other.is_open(step.unknown) { other.offer(step, most_open) }

  sum = step.sum
  allows_the_truth(other, table, sum)
  prove every term in first_addend_term..=total_term {
    if other.is_open(sum.term(term)) { solver.is_open(sum.term(term)) }
  }

  prove other.open_digits(sum) <= solver.open_digits(sum)
  prove every filling: Filling {
    if other.allow(sum, filling) { solver.allow(sum, filling) }
  } by {
    // A place that has all its digits needs no cover, since they force both its carries.
    if other.open_digits(sum) > 0 { cover_allows(solver, other, stone, table, sum, filling) }
  }
}

proof fn stays_behind_the_stuck(stone: Stone, most_open: Int, before: Options, after: Options) {
  require before.are_behind_the_stuck(stone, most_open)
  require every table: Table {
    if stone.is_restored_by(table) { before.are_on_the_way(stone, table) }
  }

  require every unknown: Unknown {
    after.of(unknown) == before.of(unknown) or any step: Deduction {
      before.offer(step, most_open)
        and step.unknown == unknown
        and after.of(unknown) == [step.value]
    }
  }

  claim after.are_behind_the_stuck(stone, most_open)
  claim every table: Table {
    if stone.is_restored_by(table) { after.are_on_the_way(stone, table) }
  }

  prove every table: Table {
    if stone.is_restored_by(table) { after.are_on_the_way(stone, table) }
  } by {
    prove every step: Deduction {
      if before.offer(step, most_open) { step.value == step.unknown.value_in(table) }
    } by {
      is_offered_too(before, before, stone, table, step, most_open)
    }
  }

  prove every stuck: Options {
    every table: Table {
      if stuck.are_on_the_way(stone, table) and stuck.are_stuck(most_open) { after.cover(stuck) }
    }
  } by {
    restores(stuck, stone, table)
    prove every step: Deduction {
      if before.offer(step, most_open) and stuck.bears_on_a_digit(step.unknown) {
        every value in stuck.of(step.unknown) { value == step.value }
      }
    } by {
      is_offered_too(before, stuck, stone, table, step, most_open)
    }
  }
}

// When the solver has no step left, it has either finished, or is itself a restorer who is stuck.
proof fn settles_the_question(stone: Stone, most_open: Int, last: Options) {
  require last.are_behind_the_stuck(stone, most_open)
  require every table: Table {
    if stone.is_restored_by(table) { last.are_on_the_way(stone, table) }
  }

  require every step: Deduction { not last.offer(step, most_open) }
  claim if any table: Table { stone.is_restored_by(table) } {
    last.has_every_digit() == needs_no_guess(stone, most_open)
  }
}
