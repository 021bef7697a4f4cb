// The hint that the player has asked for, and how much of it they've been told.
import ./carving { Digit }
import ./deduction { Deduction, Unknown }
import ./game
import ./hints { Hint }
import ./saving

// A step begins by pointing to where to look, and gives its answer away only if it's asked for
// again. Any other hint has no working to hold back, so it's told at once.
pub type Stage = unasked | pointing(Deduction) | told(Hint)

pub var stage = Stage.unasked

pub live hint: Hint? = match @stage {
  :unasked => none
  :pointing(step) => Hint.step(step)
  :told(told) => told
}

// Tells more of the hint, if there's more to tell, and selects its digit. This is never a move.
pub fn ask() {
  match @stage {
    :unasked => if hints.next_hint(game.work) is some(found) { @stage = first_stage(found) }
    :pointing(step) => @stage = :told(:step(step))
    :told(_) => {}
  }

  if @hint?.spot_to_show(game.stone) is some(spot) { game.select(spot) }
}

fn first_stage(hint: Hint) -> Stage {
  if hint is :step(step) { :pointing(step) } else { :told(hint) }
}

// Makes the move that a hint calls for, once it has been told.
pub fn follow() {
  saving.hear_other_tabs()
  :told(told) = @stage else return
  match told {
    :mistake(unknown) => game.make_move(it => it.erase(unknown))
    :wrong_marks(spot) => game.make_move(it => it.erase_marks(spot))
    :lone_mark(spot, digit) => write_in(:digit(spot), digit)
    :step(step) => write_in(step.unknown, step.value)
  }
}

fn write_in(unknown: Unknown, value: Digit) {
  if not game.try_move(it => it.write(unknown, value)) {
    panic("a hint should agree with its stone")
  }
}

pub fn dismiss() { @stage = :unasked }
