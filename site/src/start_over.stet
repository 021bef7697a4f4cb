// Start over, and the question that it asks before it clears a stone.
import widgets/dialog
import ./game
import ./progress { StoneName }
import ./saving
import ./wording
import ./work { Work }

// The stone on which Start over was pressed, until its question is answered.
var stone_to_clear: StoneName? = none

tested claim @stone_to_clear is none or @stone_to_clear == game.name

pub fn ask() {
  saving.hear_other_tabs()
  if not game.work.is_blank() { @stone_to_clear = game.name }
}

// Takes the question away, as "Keep my work" would.
pub fn drop_question() { @stone_to_clear = none }

// If another tab restores the stone meanwhile, the question is put again, to say what's at stake.
task ask_to_clear {
  run while @stone_to_clear is some(asked)
  restart on game.is_restored

  is_agreed = await dialog.confirm(
    "Start {asked.title()} over?",
    detail: wording.clearing(game.is_restored),
    accept: "Clear the stone",
    decline: "Keep my work",
    is_destructive: true,
  )

  if is_agreed { clear_stone(asked) }
  drop_question()
}

// A browser may keep the page as it is while the player's at another site, question and all.
task keep_work_on_leaving {
  run while @stone_to_clear is not none

  await Window.wait_for(["pagehide"])
  drop_question()
}

fn clear_stone(asked: StoneName) {
  if asked != game.name {
    panic("a yes should clear only the stone that was asked about")
  }

  saving.hear_other_tabs()
  game.make_move(it => it = Work(it.puzzle))
}
