// The stone that's open, the selection on it, and the moves that change it. Choosing a number,
// hints and Start over have modules of their own, which make their moves through this one.
import extra/undo
import ./address
import ./choosing
import ./deduction { Unknown }
import ./grid { Line, Place, Spot }
import ./hinting
import ./progress { StoneName }
import ./saving
import ./start_over
import ./work { Work }

const moves_to_undo = 200

pub var name: StoneName = address.named
  else StoneName.read(saving.progress.last_opened)
  else StoneName { grade: :step, number: 1 }

pub var work = saving.progress.resume(@name)
var history = undo.History<Work>.new(max_steps: moves_to_undo)

var cursor: Spot? = first_to_restore(@work)

// Nothing is selected on a restored stone, so a stray key can't spoil it.
pub live selected: Spot? = if @is_restored { none } else { @cursor }

// While the pencil is on, a digit that's pressed or typed is marked, and not carved.
pub var is_pencil_on = false

// Until the work next changes, the notebook says why this line's sum didn't fit, if it didn't.
pub var last_added: Line? = none

pub live is_restored = @work.is_restored()
pub live grade = @name.grade
pub live stone = @work.puzzle.stone
pub live can_undo = @history.can_undo()
pub live can_redo = @history.can_redo()

pub fn open(wanted: StoneName) {
  @name = wanted
  take_up(saving.progress.resume(wanted))
  @cursor = first_to_restore(@work)
  @is_pencil_on = false
  start_over.drop_question()
}

// Goes on from work that was saved. That's no move, and Undo can't go back past it.
pub fn take_up(take saved: Work) {
  @work = saved
  @history.clear()
  forget_what_was_tried()
}

// A sum is worked from the ones upward, so that's where to begin.
fn first_to_restore(work: Work) -> Spot? {
  work.missing_spots().min_by(spot => spot.place) else work.puzzle.stone.worn_spots().first()
}

pub fn select(spot: Spot) {
  @cursor = spot
  choosing.end_attempt()
}

pub fn switch_pencil() {
  if @selected is none { return }
  @is_pencil_on = not @is_pencil_on
  choosing.end_attempt()
}

// Takes off the carving, or if there's none, the pencil marks.
pub fn erase() {
  saving.hear_other_tabs()
  spot = @selected else return
  if @work.digit(spot) is none {
    make_move(it => it.erase_marks(spot))
  } else {
    make_move(it => it.erase(:digit(spot)))
  }
}

// Steps a carry's note through each value that it could have, and then back to blank.
pub fn cycle_carry(line: Line, place: Place) {
  saving.hear_other_tabs()
  if @stone.largest_carry(line, place) == 0 { return }
  carry = Unknown.carry(line, place)
  next = @work.written_at(carry).map(noted => noted + 1) else 0
  make_move(it => if not it.write(carry, next) { it.erase(carry) })
}

pub fn add_up(line: Line) {
  saving.hear_other_tabs()
  if @selected is none or not @work.offers_adding(line) { return }
  if not try_move(it => it.add_up(line)) { choosing.end_attempt() }
  @last_added = line
}

// Makes a change as one move, which is saved and can be undone. If the change is refused, by
// returning false, then so is the move, and everything stays as it was.
pub fn try_move(change: fn(edit Work) -> Bool) -> Bool {
  var changed = copy @work
  if not change(edit changed) { return false }
  if changed != @work { @history.record(replace(edit @work, changed)) }
  after_change()
  true
}

pub fn make_move(change: fn(edit Work)) {
  _ = try_move(it => {
    change(edit it)
    true
  })
}

pub fn step_back() {
  saving.hear_other_tabs()
  if @history.undo(edit @work) { after_change() }
}

pub fn step_forward() {
  saving.hear_other_tabs()
  if @history.redo(edit @work) { after_change() }
}

// The work and its history at one moment, to go back to as if nothing had been done since.
pub type Snapshot { work: Work, history: undo.History<Work> }

pub fn snapshot() -> Snapshot { Snapshot { work: @work, history: @history } }

pub fn go_back_to(before: Snapshot) {
  if before.work == @work { return }
  @work = before.work
  @history = before.history
  after_change()
}

fn after_change() {
  saving.save_work()
  forget_what_was_tried()
}

// A half-typed number, a refusal and a hint are all about the work as it was.
fn forget_what_was_tried() {
  choosing.end_attempt()
  hinting.dismiss()
  @last_added = none
}
