// The stone that's being restored, and everything that the player can do to it.
import extra/undo
import ./carving { Digit }
import ./deduction { Unknown }
import ./grid { Line, Place, Spot }
import ./setter { Grade }
import ./work { Work }

pub var grade = Grade.step
pub var work = Work(setter.set(:step, 1))
var history = undo.History<Work>.new(max_steps: 200)

pub var selected: Spot? = first_to_restore(@work)

// The digit that was last tried on the selected spot, if the stone ruled it out.
pub var refused: Digit? = none

pub live stone = @work.puzzle.stone
pub live can_undo = @history.can_undo()
pub live can_redo = @history.can_redo()

// A sum is worked from the ones upward, so that's where to begin.
fn first_to_restore(work: Work) -> Spot? {
  work.missing_spots().min_by(spot => spot.place) else work.puzzle.stone.worn_spots().first()
}

pub fn select(spot: Spot) {
  @selected = spot
  @refused = none
}

pub fn recarve(digit: Digit) {
  spot = @selected else return
  var changed = copy @work
  if changed.write(:digit(spot), digit) { commit(changed) } else { @refused = digit }
}

pub fn erase() {
  spot = @selected else return
  var changed = copy @work
  changed.erase(:digit(spot))
  commit(changed)
}

// Steps a carry's note through each value that it could have, and then back to blank.
pub fn cycle_carry(line: Line, place: Place) {
  carry = Unknown.carry(line, place)
  var changed = copy @work
  next = @work.written_at(carry).map(noted => noted + 1) else 0
  if not changed.write(carry, next) { changed.erase(carry) }
  commit(changed)
}

fn commit(take changed: Work) {
  if changed != @work { @history.record(replace(edit @work, changed)) }
  after_change()
}

pub fn step_back() {
  if @history.undo(edit @work) { after_change() }
}

pub fn step_forward() {
  if @history.redo(edit @work) { after_change() }
}

fn after_change() { @refused = none }
