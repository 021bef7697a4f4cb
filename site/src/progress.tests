import ./carving { Digit }
import ./samples { ones }

const first_step = StoneName { grade: :step, number: 1 }

test "a stone's name reads back from its slug" (name: StoneName) {
  expect StoneName.read(name.slug()) == name
}

test "a slug that names no stone is refused" {
  expect StoneName.read(each("", "altar", "altar-", "altar-0", "altar-8000", "tomb-1", "step--1"))
    is none
}

test "saved notes that the stone rules out are dropped" {
  turtle_jade = ones(1, 1).number()
  heron_total = ones(0, 3).number()
  notes = [Note { unknown: turtle_jade, value: 12 }, Note { unknown: heron_total, value: 5 }]
  var progress = Progress {}
  progress.stones["step-1"] = Record { notes }
  work = progress.resume(first_step)
  expect work.digit(ones(1, 1)) is none and work.digit(ones(0, 3)) == 5
}

test "work that's kept comes back the same, and leaves other stones alone" (
  writes: List<(UnknownNumber, Digit)>,
) {
  second_step = StoneName { grade: :step, number: 2 }
  var progress = Progress {}
  var work = progress.resume(first_step)
  for (number, value) in writes {
    if not work.write(unknown_at(number), value) { work.erase(unknown_at(number)) }
    progress.keep(first_step, work)
  }

  loaded = json.decode<Progress>(json.encode(progress))
  expect loaded.resume(first_step) == work
  expect loaded.resume(second_step) == Work(setter.set(:step, 2))
}

test "restored stones are counted by grade, and passed over" {
  var progress = Progress {}
  for slug in ["step-1", "step-2", "step-4", "altar-1"] {
    progress.stones[slug] = Record { is_restored: true }
  }

  progress.stones["step-3"] = Record {}
  expect Grade.all.map(grade => progress.restored_count(grade)) == [3, 0, 1, 0]
  expect progress.unrestored_from(first_step).number == 3
}
