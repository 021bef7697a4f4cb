import ./samples { all_but, ones, small_puzzle }

expect choices([]) == "nothing"
expect choices([7]) == "7"
expect choices([6, 7]) == "6 or 7"
expect choices([5, 6, 7]) == "5–7"
expect choices([0, 1, 2, 3, 6, 8, 9]) == "0–3, 6, 8 or 9"

test "a list of choices reads back as the same numbers" (is_chosen: [Bool; 20]) {
  values = List.filled_by(20, value => value).filter(value => is_chosen[value])
  var read_back = List<Int>()
  for part in choices(values).replace(" or ", ", ").split_text(", ") {
    (first, last) = part.cut_text("–")
    from = first.to_int() else continue
    to = (last else first).to_int() else continue
    for value in from..=to { read_back.push(value) }
  }

  expect read_back == values
}

test "an objection names the motifs that clash" {
  centered_dot = Face.carved(6).without(all_but(10))
  expect objection(centered_dot, 8) is none
  expect objection(centered_dot, 7) == "7 needs bare stone where a dot survives."
  expect objection(centered_dot, 12) == "12 needs a bar where a dot survives."
  expect objection(centered_dot, 0) == "0 needs a shell where a dot survives."
}

test "a step is shown as a sum, with what each term could be" {
  options = Options(small_puzzle().stone)
  digit = Deduction {
    sum: PlaceSum { line: :row(0), place: 0 },
    unknown: :digit(ones(0, 0)),
    value: 6,
  }

  expect working(options, digit, 2) == "? + (17 or 19) → write 3, carry (0 or 1)"
  expect conclusion(Work(small_puzzle()), digit) == "The stone allows 6 or 8, and only 6 works."

  carry = Deduction {
    sum: PlaceSum { line: :row(0), place: 1 },
    unknown: :carry(:row(0), 1),
    value: 1,
  }

  expect working(options, carry, 2) == "? carried + 0 + 0 → write 1, carry 0"
  expect unknown(carry.unknown) == "the carry into the twenties of the Heron row"
}

test "a conclusion says when it rests on the pencil marks in its own place" {
  var work = Work(small_puzzle())
  sum = PlaceSum { line: :column(0), place: 0 }
  digit = Deduction { sum, unknown: :digit(ones(0, 0)), value: 6 }
  carry = Deduction { sum, unknown: :carry(:column(0), 1), value: 0 }
  expect work.mark_all(ones(0, 1))
  expect conclusion(work, digit) == "The stone allows 6 or 8, and only 6 works."
  expect work.set_mark(ones(1, 0), 7, true) and work.set_mark(ones(1, 0), 8, true)
  expect conclusion(work, digit)
    == "The stone allows 6 or 8, and only 6 works with your pencil marks."
  expect conclusion(work, carry).ends_with("only 0 works with your pencil marks.")
}
