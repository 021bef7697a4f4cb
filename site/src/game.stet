// The stone that's being restored, and everything that the player can do to it.
import router
import storage
import extra/undo
import ./carving { Digit }
import ./choosing
import ./deduction { Unknown }
import ./grid { Line, Place, Spot }
import ./hinting
import ./progress { Progress, StoneName }
import ./start_over
import ./work { Work }

live saved = storage.slot("worn-number-stone", Progress {}, on.outside_change: catch_up())
pub live progress = @saved.value

live addressed = router.query("stone").map(slug => StoneName.read(slug)) else none

pub var name: StoneName = @addressed
  else StoneName.read(@progress.last_opened)
  else StoneName { grade: :step, number: 1 }

pub var work = @progress.resume(@name)
var history = undo.History<Work>.new(max_steps: 200)

var cursor: Spot? = first_to_restore(@work)

// Nothing is selected on a restored stone, so a stray key can't spoil it.
pub live selected: Spot? = if @is_restored { none } else { @cursor }

// While the pencil is on, a digit that's pressed or typed is marked, and not carved.
pub var is_pencil_on = false

// Until the work next changes, the notebook says why this line's sum didn't fit, if it didn't.
pub var last_added: Line? = none

pub live is_restored = @work.is_restored()
pub live grade = @name.grade
pub live stone = @work.puzzle.stone
pub live can_undo = @history.can_undo()
pub live can_redo = @history.can_redo()

// The address always names the stone, so that it can be shared, and so that Back returns to it.
task follow_address {
  restart on @addressed

  if @addressed is some(wanted) and wanted != @name { open(wanted) }
  slug = @name.slug()
  if @addressed is none { router.replace("?stone={slug}") }
  @saved.change(it => it.last_opened = copy slug)
}

pub fn go_to(wanted: StoneName) {
  if wanted != @name { router.step("?stone={wanted.slug()}") }
}

fn open(wanted: StoneName) {
  @name = wanted
  @work = @progress.resume(wanted)
  @history.clear()
  @cursor = first_to_restore(@work)
  @is_pencil_on = false
  start_over.drop_question()
  forget_what_was_tried()
}

// If another tab has worked on this stone, its work replaces this, and Undo mustn't erase it.
fn catch_up() {
  theirs = @progress.resume(@name)
  if theirs == @work { return }
  @work = theirs
  @history.clear()
  forget_what_was_tried()
}

// A tab that was frozen has missed what the others saved. So every move begins with this, or it
// would be made on old work, and saved over the new.
pub fn hear_other_tabs() { @saved.read_again() }

// A sum is worked from the ones upward, so that's where to begin.
fn first_to_restore(work: Work) -> Spot? {
  work.missing_spots().min_by(spot => spot.place) else work.puzzle.stone.worn_spots().first()
}

pub fn select(spot: Spot) {
  @cursor = spot
  choosing.end_attempt()
}

pub fn switch_pencil() {
  if @selected is none { return }
  @is_pencil_on = not @is_pencil_on
  choosing.end_attempt()
}

// Takes off the carving, or if there's none, the pencil marks.
pub fn erase() {
  hear_other_tabs()
  spot = @selected else return
  make_move(it => if it.digit(spot) is none {
    it.erase_marks(spot)
  } else {
    it.erase(:digit(spot))
  })
}

// Steps a carry's note through each value that it could have, and then back to blank.
pub fn cycle_carry(line: Line, place: Place) {
  hear_other_tabs()
  if @stone.largest_carry(line, place) == 0 { return }
  carry = Unknown.carry(line, place)
  next = @work.written_at(carry).map(noted => noted + 1) else 0
  make_move(it => if not it.write(carry, next) { it.erase(carry) })
}

pub fn add_up(line: Line) {
  hear_other_tabs()
  if @selected is none or not @work.offers_adding(line) { return }
  if not try_move(it => it.add_up(line)) { choosing.end_attempt() }
  @last_added = line
}

// Makes a change as one move, which is saved and can be undone. If the change is refused, by
// returning false, then so is the move, and everything stays as it was.
pub fn try_move(change: fn(edit Work) -> Bool) -> Bool {
  var changed = copy @work
  if not change(edit changed) { return false }
  if changed != @work { @history.record(replace(edit @work, changed)) }
  after_change()
  true
}

pub fn make_move(change: fn(edit Work)) {
  _ = try_move(it => {
    change(edit it)
    true
  })
}

pub fn step_back() {
  hear_other_tabs()
  if @history.undo(edit @work) { after_change() }
}

pub fn step_forward() {
  hear_other_tabs()
  if @history.redo(edit @work) { after_change() }
}

// The work and its history at one moment, to go back to as if nothing had been done since.
pub type Snapshot { work: Work, history: undo.History<Work> }

pub fn snapshot() -> Snapshot { Snapshot { work: @work, history: @history } }

pub fn go_back_to(before: Snapshot) {
  if before.work == @work { return }
  @work = before.work
  @history = before.history
  after_change()
}

fn after_change() {
  (current, latest) = (copy @name, copy @work)
  @saved.change(it => it.keep(current, latest))
  forget_what_was_tried()
}

// A half-typed number, a refusal and a hint are all about the work as it was.
fn forget_what_was_tried() {
  choosing.end_attempt()
  hinting.dismiss()
  @last_added = none
}
