// Puts the stone's limits, and the steps of a solution, into words.
import ./carving { Digit, Face, Motif, all_patches, motif_at }
import ./deduction {
  Deduction, Options, PlaceSum, Term, Unknown, carry_in_term, carry_out_term, first_addend_term,
  total_term,
}
import ./grid { Line }
import ./names
import ./work { Work }

// Lists numbers that are in order, as in "0–3, 6 or 8".
pub fn choices(values: [Int]) -> Text {
  var parts = List<Text>(), start = 0
  for at, value in values {
    if values.get(at + 1) == value + 1 { continue }
    if at - start >= 2 {
      parts.push("{values[start]}–{value}")
    } else {
      parts.append(values[start..at + 1].map(single => "{single}"))
    }

    start = at + 1
  }

  last = parts.pop() else return "nothing"
  if parts.is_empty() { last } else { "{parts.join(", ")} or {last}" }
}

// How a screen reader hears a digit's pencil marks.
pub fn pencilled(marks: [Digit]) -> Text { "pencilled {choices(marks.map(digit => Int(digit)))}" }

table motif_name(motif: Motif) -> Str {
  :bare  => "bare stone"
  :dot   => "a dot"
  :bar   => "a bar"
  :shell => "a shell"
}

// Why the stone rules a digit out, or none if it doesn't.
pub fn objection(face: Face, digit: Digit) -> Text? {
  patch = try all_patches.first_where(patch => face.clashes_at(patch, digit))
  surviving = try face.patches[patch]
  "{digit} needs {motif_name(motif_at(digit, patch))} where {motif_name(surviving)} survives."
}

pub fn place_sum(sum: PlaceSum) -> Text {
  "the {names.place(sum.place)} of the {names.line(sum.line)}"
}

pub fn unknown(unknown: Unknown) -> Text {
  match unknown {
    :digit(spot) => "the {names.place(spot.place)} digit of {names.numeral(spot.row, spot.column)}"
    :carry(line, place) => "the carry into {place_sum(PlaceSum { line, place })}"
  }
}

pub fn goal(step: Deduction) -> Text {
  match step.unknown {
    :digit(spot) => "a digit of {names.numeral(spot.row, spot.column)}"
    :carry(_, place) => "the carry into the {names.place(place)}"
  }
}

// A step's sum as it's said at school, as in "1 carried + ? + (6 or 8) → write 3, carry 1".
pub fn working(options: Options, step: Deduction, addends: Int) -> Text {
  var added = List<Text>()
  if options.of(step.sum.term(carry_in_term)) != [0] {
    added.push("{term_text(options, step, carry_in_term)} carried")
  }

  for along in 0..addends {
    added.push(term_text(options, step, first_addend_term + along))
  }

  total = term_text(options, step, total_term)
  "{added.join(" + ")} → write {total}, carry {term_text(options, step, carry_out_term)}"
}

fn term_text(options: Options, step: Deduction, term: Term) -> Text {
  unknown = step.sum.term(term)
  if unknown == step.unknown { return "?" }
  if options.is_open(unknown) {
    "({choices(options.of(unknown))})"
  } else {
    choices(options.of(unknown))
  }
}

// What only the pencil has ruled out mustn't be put down to the stone.
pub fn conclusion(work: Work, step: Deduction) -> Text {
  could_be = choices(work.pencilled_options().of(step.unknown))
  spots = grid.all_indexes.map(along => step.sum.line.spot(along, step.sum.place))
  has_other_marks =
    spots.any(spot => step.unknown != :digit(spot) and not work.marks(spot).is_empty())
  outcome = "only {step.value} works{if has_other_marks { " with your pencil marks" } else { "" }}"
  match step.unknown {
    :digit(spot) if work.marks(spot).is_empty() => "The stone allows {could_be}, and {outcome}."
    :digit(_) => "Of the {could_be} that you've pencilled, {outcome}."
    :carry(_, _) => "The carry could be {could_be}, and {outcome}."
  }
}

// Why a line's sum doesn't fit its total, or none if it does.
pub fn misfit(work: Work, line: Line) -> Text? {
  sum = try work.sum(line)
  reason = match try work.puzzle.stone.misfit(line, sum) {
    :too_large => "is too tall for its total. Nothing was carved."
    :ruled_out(place, digit) =>
      "needs {digit} in the {names.place(place)}. The stone rules that out, so nothing was carved."
    :differs(place, digit) =>
      "needs {digit} in the {names.place(place)}, where another digit survives."
  }

  "The {names.line(line)} comes to {sum.with_commas()}, which {reason}"
}

// What Start over would cost.
pub fn clearing(is_restored: Bool) -> Text {
  cost = "The digits, carries and pencil marks that you've put on it will all be cleared"
  if is_restored { "{cost}, and the stone will no longer count as done." } else { "{cost}." }
}
