import ./carving { all_patches }
import ./samples { all_but, ones, small_entries }

const whole = Stone.carved(Table.totaling(small_entries))

fn erased(stone: Stone, spots: [Spot]) -> Stone {
  var worn = stone
  for spot in spots { worn = worn.chipped(spot, all_patches) }
  worn
}

const entries = [ones(0, 0), ones(0, 1), ones(1, 0), ones(1, 1)]

test "a lost digit is found from its row and from its column, along with the carry" {
  steps = Options(erased(whole, [ones(0, 0)])).deductions(1)
  digits = steps.filter(step => step.unknown is :digit(_))
  expect digits.map(step => (step.sum.line, step.value)) == [(:row(0), 6), (:column(0), 6)]
  expect steps.any(step => step.unknown == :carry(:row(0), 1) and step.value == 1)
}

test "three lost entries can be deduced, but all four could trade ones among themselves" {
  expect is_deducible(erased(whole, entries[1..]), 1)
  expect not is_deducible(erased(whole, entries), 4)
}

test "surviving motifs can settle two doubtful digits in one place" {
  // A centered dot leaves 6 or 8, and a bar leaves 15 to 19. Either pair could make 23.
  worn = erased(whole, entries[2..]).chipped(ones(0, 0), all_but(10))
  expect not is_deducible(worn.chipped(ones(0, 1), all_but(14)), 2)

  // A dot just off center leaves 17 or 19, and only 6 + 17 makes 23.
  narrower = worn.chipped(ones(0, 1), all_but(23))
  expect is_deducible(narrower, 2)
  expect not is_deducible(narrower, 1)
}

test "every unknown has its own number" {
  expect all_unknowns.map(unknown => Int(unknown.number())) == List.filled_by(72, number => number)
}
