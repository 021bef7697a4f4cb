// Keeps the player's progress in the browser, where every tab shares it.
import storage
import ./game
import ./progress { Progress }

live saved = storage.slot("worn-number-stone", Progress {}, on.outside_change: catch_up())
pub live progress = @saved.value

// If another tab has worked on this stone, its work replaces this, and Undo mustn't erase it.
fn catch_up() {
  theirs = @progress.resume(game.name)
  if theirs != game.work { game.take_up(theirs) }
}

// A tab that was frozen has missed what the others saved. So every move begins with this, or it
// would be made on old work, and saved over the new.
pub fn hear_other_tabs() { @saved.read_again() }

pub fn save_work() {
  (name, work) = (copy game.name, copy game.work)
  @saved.change(it => it.keep(name, work))
}

pub fn save_last_opened(slug: Str) { @saved.change(it => it.last_opened = copy slug) }
