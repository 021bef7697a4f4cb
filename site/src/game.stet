// The stone that's being restored, and everything that the player can do to it.
import router
import storage
import extra/undo
import ./carving { Digit }
import ./deduction { Unknown }
import ./grid { Line, Place, Spot }
import ./hinting
import ./progress { Progress, StoneName }
import ./start_over
import ./work { Work }

live saved = storage.slot("worn-number-stone", Progress {}, on.outside_change: catch_up())
pub live progress = @saved.value

live addressed = router.query("stone").map(slug => StoneName.read(slug)) else none

pub var name: StoneName = @addressed
  else StoneName.read(@progress.last_opened)
  else StoneName { grade: :step, number: 1 }

pub var work = @progress.resume(@name)
var history = undo.History<Work>.new(max_steps: 200)

var cursor: Spot? = first_to_restore(@work)

// Nothing is selected on a restored stone, so a stray key can't spoil it.
pub live selected: Spot? = if @is_restored { none } else { @cursor }

// While the pencil is on, a digit that's pressed or typed is marked, and not carved.
pub var is_pencil_on = false

data Snapshot { work: Work, history: undo.History<Work> }

// A typed 1 counts at once, but another figure may follow it to make a number from 10 to 19.
// Until that's known, this is how things stood before it.
var before_one: Snapshot? = none
pub live has_typed_one = @before_one is not none

const wait_for_second_figure = 2s

// After that wait the 1 stands, and the next figure begins a new number.
task let_one_stand {
  run while @has_typed_one

  await sleep(wait_for_second_figure)
  @before_one = none
}

pub type Refusal = ruled_out(Digit) | recarved

// Why what was last tried on the selected spot was refused, if it was.
pub var refused: Refusal? = none

// Until the work next changes, the notebook says why this line's sum didn't fit, if it didn't.
pub var last_added: Line? = none

pub live is_restored = @work.is_restored()
pub live grade = @name.grade
pub live stone = @work.puzzle.stone
pub live can_undo = @history.can_undo()
pub live can_redo = @history.can_redo()

// The address always names the stone, so that it can be shared, and so that Back returns to it.
task follow_address {
  restart on @addressed

  if @addressed is some(wanted) and wanted != @name { open(wanted) }
  slug = @name.slug()
  if @addressed is none { router.replace("?stone={slug}") }
  @saved.change(it => it.last_opened = copy slug)
}

pub fn go_to(wanted: StoneName) {
  if wanted != @name { router.step("?stone={wanted.slug()}") }
}

fn open(wanted: StoneName) {
  @name = wanted
  @work = @progress.resume(wanted)
  @history.clear()
  @cursor = first_to_restore(@work)
  @is_pencil_on = false
  start_over.drop_question()
  dismiss_messages()
}

// If another tab has worked on this stone, its work replaces this, and Undo mustn't erase it.
fn catch_up() {
  theirs = @progress.resume(@name)
  if theirs == @work { return }
  @work = theirs
  @history.clear()
  dismiss_messages()
}

// A tab that was frozen has missed what the others saved. So every move begins with this, or it
// would be made on old work, and saved over the new.
pub fn hear_other_tabs() { @saved.read_again() }

// A sum is worked from the ones upward, so that's where to begin.
fn first_to_restore(work: Work) -> Spot? {
  work.missing_spots().min_by(spot => spot.place) else work.puzzle.stone.worn_spots().first()
}

pub fn select(spot: Spot) {
  @cursor = spot
  @refused = none
  @before_one = none
}

pub fn switch_pencil() {
  spot = @selected else return
  @is_pencil_on = not @is_pencil_on
  select(spot)  // This ends a half-typed number, and a refusal.
}

// Carves the digit, or with the pencil, puts its mark on or takes it off.
pub fn choose(digit: Digit) {
  hear_other_tabs()
  spot = @selected else return
  is_taken = if @is_pencil_on {
    try_move(it => it.set_mark(spot, digit, not it.has_mark(spot, digit)))
  } else {
    try_move(it => it.write(:digit(spot), digit))
  }

  if is_taken { return }
  refuse(if @stone.allows(spot, digit) { :recarved } else { :ruled_out(digit) })
}

pub fn pencil_all() {
  if not @is_pencil_on { return }
  hear_other_tabs()
  spot = @selected else return
  if not try_move(it => it.mark_all(spot)) { refuse(:recarved) }
}

fn refuse(refusal: Refusal) {
  @refused = refusal
  @before_one = none
}

pub fn type_figure(figure: Int) {
  hear_other_tabs()
  spot = @selected else return
  if @before_one.take() is some(before) and not is_apart_from_one(spot, figure) {
    go_back_to(before)
    choose(10 + figure)
  } else if figure == 1 {
    before = Snapshot { work: @work, history: @history }
    choose(1)
    @before_one = before
    let_one_stand.restart()  // A 1 that follows another gets the whole wait.
  } else {
    choose(figure)
  }
}

// A 1 and the figure after it are two marks, where the stone allows each but not the two as one.
fn is_apart_from_one(spot: Spot, figure: Int) -> Bool {
  @is_pencil_on
    and @stone.allows(spot, 1)
    and @stone.allows(spot, figure)
    and not @stone.allows(spot, 10 + figure)
}

fn go_back_to(before: Snapshot) {
  if before.work == @work { return }
  @work = before.work
  @history = before.history
  after_change()
}

// Takes off the carving, or if there's none, the pencil marks.
pub fn erase() {
  hear_other_tabs()
  spot = @selected else return
  make_move(it => if it.digit(spot) is none {
    it.erase_marks(spot)
  } else {
    it.erase(:digit(spot))
  })
}

// Steps a carry's note through each value that it could have, and then back to blank.
pub fn cycle_carry(line: Line, place: Place) {
  hear_other_tabs()
  if @stone.largest_carry(line, place) == 0 { return }
  carry = Unknown.carry(line, place)
  next = @work.written_at(carry).map(noted => noted + 1) else 0
  make_move(it => if not it.write(carry, next) { it.erase(carry) })
}

pub fn add_up(line: Line) {
  hear_other_tabs()
  spot = @selected else return
  if not @work.offers_adding(line) { return }

  // A sum that's refused still ends a half-typed number, and an earlier refusal.
  if not try_move(it => it.add_up(line)) { select(spot) }
  @last_added = line
}

// Makes a change as one move, which is saved and can be undone. If the change is refused, by
// returning false, then so is the move, and everything stays as it was.
pub fn try_move(change: fn(edit Work) -> Bool) -> Bool {
  var changed = copy @work
  if not change(edit changed) { return false }
  if changed != @work { @history.record(replace(edit @work, changed)) }
  after_change()
  true
}

pub fn make_move(change: fn(edit Work)) {
  _ = try_move(it => {
    change(edit it)
    true
  })
}

pub fn step_back() {
  hear_other_tabs()
  if @history.undo(edit @work) { after_change() }
}

pub fn step_forward() {
  hear_other_tabs()
  if @history.redo(edit @work) { after_change() }
}

fn after_change() {
  (current, latest) = (copy @name, copy @work)
  @saved.change(it => it.keep(current, latest))
  dismiss_messages()
}

fn dismiss_messages() {
  @refused = none
  @before_one = none
  @last_added = none
  hinting.dismiss()
}
