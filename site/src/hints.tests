import ./samples { ones, small_puzzle }
import ./setter { Grade }

fn step_for(work: Work) -> Deduction {
  some(:step(step)) = next_hint(work) else panic("there should be a step to take")
  step
}

test "the easiest step comes first" {
  var work = Work(small_puzzle())
  expect work.write(:digit(ones(1, 1)), 5)
  expect step_for(work).unknown == :digit(ones(1, 0)) and step_for(work).value == 8
}

test "a wrong digit or a wrong carry is pointed out before any step" {
  (unknown, value) = each((Unknown.digit(ones(0, 0)), 8), (Unknown.carry(:row(0), 1), 0))
  var work = Work(small_puzzle())
  expect work.write(unknown, value)
  expect next_hint(work) == :mistake(unknown)
}

test "following the hints restores any stone, and then they stop" {
  var work = Work(setter.set(each(Grade.all), each(1..=4)))
  while not work.is_restored() {
    step = step_for(work)
    expect work.written_at(step.unknown) is none
    expect work.write(step.unknown, step.value)
  }

  expect next_hint(work) is none
}

test "a hint about a carry shows a worn digit in the place that settles it" {
  stone = setter.set(:altar, 1).stone
  place = each(grid.all_places)
  sum = PlaceSum { line: :row(0), place }
  shown = Hint.step(Deduction { sum, unknown: :carry(:row(0), max(place, 1)), value: 1 })
    .spot_to_show(stone)
  expect shown is some(spot) and spot.row == 0 and spot.place == place and stone.is_worn(spot)
}
