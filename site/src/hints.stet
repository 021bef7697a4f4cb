// Finds what a player could work out next, from the stone and from what they've written and
// pencilled.
import ./carving { Digit }
import ./deduction { Deduction, Options, PlaceSum, Unknown, carry_in_term }
import ./grid { Spot }
import ./stone { Stone }
import ./work { Work, can_write }

pub type Hint = mistake(Unknown) | wrong_marks(Spot) | lone_mark(Spot, Digit) | step(Deduction)

// The worn digit to select, so that the notebook opens at the sum that the hint is about.
pub fn Hint.spot_to_show(self, stone: Stone) -> Spot? {
  unknown = match self {
    :mistake(wrong) => wrong
    :wrong_marks(spot) | :lone_mark(spot, _) => Unknown.digit(spot)
    :step(step) => step.unknown
  }

  match unknown {
    :digit(spot) => spot
    :carry(line, place) => {
      near = if self is :step(step) { step.sum.place } else { place }
      in_line = stone.worn_spots().filter(spot => spot.lines().has(line))
      in_line.min_by(spot => (spot.place - near).abs())
    }
  }
}

// Nothing sound can be built on a mistake, so one of those is pointed out first.
pub fn next_hint(work: Work) -> Hint? {
  // A hint never blames something that's right, and never gives a value that's wrong.
  claim if result is some(:mistake(unknown)) {
    work.written_at(unknown) is some(value) and value != unknown.value_in(work.puzzle.original)
  }

  claim if result is some(:wrong_marks(spot)) { work.is_mispencilled(spot) }
  claim if result is some(:lone_mark(spot, digit)) { digit == work.puzzle.original.digit(spot) }
  claim if result is some(:step(step)) { step.value == step.unknown.value_in(work.puzzle.original) }

  // There's a hint until the stone is restored, and a mistake is never passed over.
  claim terminates
  claim never panics
  claim (result is none) == (work.is_restored() and work.is_right_so_far())
  claim (result is some(:mistake(_))) == not work.is_right_so_far()

  // Marks that leave out the true digit come next, and then a digit that has just one.
  spec has_wrong_marks = any spot: Spot { work.is_mispencilled(spot) }
  spec has_lone_mark = any spot: Spot {
    any digit: Digit { work.has_lone_mark(spot, digit) }
  }

  claim (result is some(:wrong_marks(_))) == (work.is_right_so_far() and has_wrong_marks)
  claim (result is some(:lone_mark(_, _)))
    == (work.is_right_so_far() and not has_wrong_marks and has_lone_mark)
  claim if result is some(:lone_mark(spot, digit)) {
    work.has_lone_mark(spot, digit) and can_write(work.puzzle.stone, :digit(spot), digit)
  }

  // A step is forced by the place that it names and the marks there, is no harder than the puzzle's
  // limit, and fills in a blank.
  claim if result is some(:step(step)) {
    work.pencilled_options().offer(step, work.puzzle.most_open)
      and work.written_at(step.unknown) is none
      and can_write(work.puzzle.stone, step.unknown, step.value)
  }

  if first_mistake(work) is some(unknown) { return :mistake(unknown) }
  if first_wrong_marks(work) is some(spot) { return :wrong_marks(spot) }
  if first_lone_mark(work) is some((spot, digit)) { return :lone_mark(spot, digit) }
  (options, most_open) = (work.pencilled_options(), work.puzzle.most_open)
  useful = options.deductions(most_open).filter(step => is_useful(options, step.unknown))
  proof has_a_step(work)

  // The filter keeps just the kind of step that the lemma has shown there to be.
  prove every step: Deduction {
    useful.has(step) == (options.offer(step, most_open) and options.bears_on_a_digit(step.unknown))
  }

  easiest = try useful.min_by(step => effort(options, step))
  proof fills_a_blank(work, easiest)
  :step(easiest)
}

fn first_mistake(work: Work) -> Unknown? {
  claim if result is none { work.is_right_so_far() }
  claim if result is some(unknown) {
    work.written_at(unknown) is some(value) and value != unknown.value_in(work.puzzle.original)
  }

  for number in 0..deduction.unknown_count {
    unknown = deduction.unknown_at(number)
    if work.written_at(unknown) is some(value) and value != unknown.value_in(work.puzzle.original) {
      return unknown
    }
  }

  prove every unknown: Unknown { deduction.unknown_at(unknown.number()) == unknown }
  none
}

fn first_wrong_marks(work: Work) -> Spot? {
  claim if result is some(spot) {
    work.is_mispencilled(spot)
  } else {
    every spot: Spot { not work.is_mispencilled(spot) }
  }

  work.missing_spots().first_where(spot => {
    marks = work.marks(spot)
    not marks.is_empty() and not marks.has(work.puzzle.original.digit(spot))
  })
}

fn first_lone_mark(work: Work) -> (Spot, Digit)? {
  claim if result is some((spot, digit)) {
    work.has_lone_mark(spot, digit)
  } else {
    every spot: Spot {
      every digit: Digit { not work.has_lone_mark(spot, digit) }
    }
  }

  for spot in work.missing_spots() {
    if work.lone_mark(spot) is some(digit) { return (spot, digit) }
  }

  none
}

// A carry only helps if there's still a digit to find on one side of it.
fn is_useful(options: Options, unknown: Unknown) -> Bool {
  claim result == options.bears_on_a_digit(unknown)

  :carry(line, place) = unknown else return true
  options.open_digits(PlaceSum { line, place }) > 0
    or (place > 0 and options.open_digits(PlaceSum { line, place: place - 1 }) > 0)
}

// A step is easier the less is in doubt, and a digit is worth more than a carry that's as easy.
fn effort(options: Options, step: Deduction) -> Int {
  open_digits = options.open_digits(step.sum)
  if step.unknown is :carry(_, _) { return 2 * open_digits + 3 }
  2 * open_digits + if options.is_open(step.sum.term(carry_in_term)) { 2 } else { 0 }
}

// Good work is on the way to the original, so the puzzle's promise of a forced step applies to it.
// With no lone mark, every missing digit is still in doubt.
proof fn has_a_step(work: Work) {
  require work.is_right_so_far()
  require every spot: Spot { not work.is_mispencilled(spot) }
  require every spot: Spot {
    every digit: Digit { not work.has_lone_mark(spot, digit) }
  }

  claim work.is_restored() == not any step: Deduction {
    work.pencilled_options().offer(step, work.puzzle.most_open)
      and work.pencilled_options().bears_on_a_digit(step.unknown)
  }

  (options, puzzle) = (work.pencilled_options(), work.puzzle)
  prove options.are_on_the_way(puzzle.stone, puzzle.original)

  // This is the puzzle's promise.
  prove not options.are_stuck(puzzle.most_open)
  prove work.is_restored() == every spot: Spot { not options.is_open(:digit(spot)) }
}

// Marks only narrow the options, so what's open with them is blank, and the stone allows its value.
proof fn fills_a_blank(work: Work, step: Deduction) {
  require work.pencilled_options().is_open(step.unknown)
  require step.value == step.unknown.value_in(work.puzzle.original)
  claim work.written_at(step.unknown) is none
  claim can_write(work.puzzle.stone, step.unknown, step.value)
}
