import ./samples { ones }

const first_step = StoneName { grade: :step, number: 1 }

test "a stone's name reads back from its slug" (name: StoneName) {
  expect StoneName.read(name.slug()) == name
}

test "a slug that names no stone is refused" {
  expect StoneName.read(each("", "altar", "altar-", "altar-0", "altar-8000", "tomb-1", "step--1"))
    is none
}

test "saved digits that the stone rules out are dropped" {
  turtle_jade = ones(1, 1).number()
  heron_total = ones(0, 3).number()
  written = [
    Writing { unknown: turtle_jade, value: 12 },
    Writing { unknown: heron_total, value: 5 },
  ]
  var progress = Progress {}
  progress.stones["step-1"] = Record { written }
  work = progress.resume(first_step)
  expect work.digit(ones(1, 1)) is none and work.digit(ones(0, 3)) == 5
}

test "work that's kept comes back the same, and leaves other stones alone" (
  writes: List<(UnknownNumber, Digit)>,
) {
  second_step = StoneName { grade: :step, number: 2 }
  var progress = Progress {}
  var work = progress.resume(first_step)
  for (number, value) in writes {
    if not work.write(unknown_at(number), value) { work.erase(unknown_at(number)) }
    progress.keep(first_step, work)
  }

  loaded = json.decode<Progress>(json.encode(progress))
  expect loaded.resume(first_step) == work
  expect loaded.resume(second_step) == Work(setter.set(:step, 2))
}

test "saved marks that the stone rules out are dropped, and the rest of the save is kept" {
  pencilled = [
    Pencilling { spot: ones(0, 3).number(), digits: [7, 9, -1, 5, 20, 7] },
    Pencilling { spot: ones(0, 0).number(), digits: [14] },
  ]

  var progress = Progress {}
  progress.stones["step-1"] = Record { pencilled }
  work = progress.resume(first_step)
  expect work.marks(ones(0, 3)) == [5, 7] and not work.has_mark(ones(0, 0), 14)
}

test "marks come back the same, under a carving too" (moves: List<(u8, u8, Bool)>) {
  var progress = Progress {}
  var work = progress.resume(first_step)
  worn = work.puzzle.stone.worn_spots()
  for (where_at, which, is_carving) in moves {
    spot = worn[Int(where_at) % worn.size]
    candidates = work.puzzle.stone.candidates(spot)
    digit = candidates[Int(which) % candidates.size]
    if is_carving {
      expect work.write(:digit(spot), digit)
    } else if not work.set_mark(spot, digit, not work.has_mark(spot, digit)) {
      work.erase(:digit(spot))
    }

    progress.keep(first_step, work)
  }

  expect json.decode<Progress>(json.encode(progress)).resume(first_step) == work
}

test "restored stones are counted by grade, and passed over" {
  var progress = Progress {}
  for slug in ["step-1", "step-2", "step-4", "altar-1"] {
    progress.stones[slug] = Record { is_restored: true }
  }

  progress.stones["step-3"] = Record {}
  expect Grade.all.map(grade => progress.restored_count(grade)) == [3, 0, 1, 0]
  expect progress.unrestored_from(first_step).number == 3
}

// The page's tests forge their saves from these types, so only this would notice a change of name.
test "a save is written with the names that people's browsers already hold" {
  var progress = Progress { last_opened: "step-1" }
  var work = progress.resume(first_step)
  expect work.write(:digit(ones(0, 3)), 6) and work.set_mark(ones(1, 1), 9, true)
  progress.keep(first_step, work)
  text = `{"stones":{"step-1":{"notes":[{"unknown":9,"value":6}],"is_restored":false,"pencilled":[{"spot":15,"digits":[9]}]}},"last_opened":"step-1"}`
  expect json.encode(progress) == text and json.decode<Progress>(text) == progress
  expect json.decode<Record>("\{}") == Record {}
}
