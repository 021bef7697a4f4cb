// Choosing a number for the selected digit, by pressing its carving or by typing it, and what the
// chisel replies.
import ./carving { Digit }
import ./game { Snapshot }
import ./grid { Spot }
import ./saving

// What the chisel has to say about a number, if it isn't simply taken.
pub type Reply = ruled_out(Digit) | erase_first | half_typed

// What's left of the latest try at the selected digit. Each new one replaces it.
data Attempt {
  refusal: Reply? = none,
  // A typed 1 counts at once, but another figure may follow it to make a number from 10 to 19.
  // Until that's known, this is how things stood before it.
  before_one: Snapshot? = none,
}

var attempt = Attempt {}

live has_typed_one = @attempt.before_one is not none

// A 1 that's refused is no mistake yet, if it could be the start of a number that fits.
pub live reply: Reply? = match game.selected {
  some(spot) if @has_typed_one and allows_two_figures(spot) => reply_to_half_typed(spot)
  else => @attempt.refusal
}

// A recarved digit takes no pencil, so there's no use in asking for a second figure.
fn reply_to_half_typed(spot: Spot) -> Reply {
  if game.is_pencil_on and game.work.digit(spot) is not none { :erase_first } else { :half_typed }
}

fn allows_two_figures(spot: Spot) -> Bool { game.stone.candidates(spot).any(digit => digit >= 10) }

// Takes a refusal away, and lets a typed 1 stand, so that the next figure begins a new number.
pub fn end_attempt() { @attempt = Attempt {} }

const wait_for_second_figure = 2s

// After that wait the 1 stands, or if it was refused, the chisel says why.
task let_one_stand {
  run while @has_typed_one

  await sleep(wait_for_second_figure)
  @attempt = Attempt { refusal: @attempt.refusal }
}

// Carves the digit, or with the pencil, puts its mark on or takes it off.
pub fn choose(digit: Digit) {
  saving.hear_other_tabs()
  spot = game.selected else return
  is_taken = if game.is_pencil_on {
    game.try_move(it => it.set_mark(spot, digit, not it.has_mark(spot, digit)))
  } else {
    game.try_move(it => it.write(:digit(spot), digit))
  }

  if is_taken { return }
  refusal: Reply = if game.stone.allows(spot, digit) { :erase_first } else { :ruled_out(digit) }
  @attempt = Attempt { refusal }
}

pub fn pencil_all() {
  if not game.is_pencil_on { return }
  saving.hear_other_tabs()
  spot = game.selected else return
  if not game.try_move(it => it.mark_all(spot)) { @attempt = Attempt { refusal: :erase_first } }
}

pub fn type_figure(figure: Int) {
  saving.hear_other_tabs()
  spot = game.selected else return
  if @attempt.before_one.take() is some(before) and not is_apart_from_one(spot, figure) {
    game.go_back_to(before)
    choose(10 + figure)
  } else if figure == 1 {
    before = game.snapshot()
    choose(1)
    @attempt.before_one = before
    let_one_stand.restart()  // A 1 that follows another gets the whole wait.
  } else {
    choose(figure)
  }
}

// A 1 and the figure after it are two marks, where the stone allows each but not the two as one.
fn is_apart_from_one(spot: Spot, figure: Int) -> Bool {
  game.is_pencil_on
    and game.stone.allows(spot, 1)
    and game.stone.allows(spot, figure)
    and not game.stone.allows(spot, 10 + figure)
}
