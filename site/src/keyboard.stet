// Playing by the keys.
import widgets/dialog
import widgets/shortcuts { Command }
import ./choosing
import ./cursor { Direction }
import ./game
import ./grid { Line, Place, Spot }
import ./hinting
import ./monument

type Action =
  | move(Direction)
  | erase
  | pencil
  | pencil_all
  | carry_across
  | carry_down
  | add_across
  | add_down
  | hint
  | undo
  | redo
  | help

// As a const, this list stops the prover from following a key through the page's claims.
live commands: List<Command<Action>> = [
  Command { id: :move(:left), label: "Move left", keys: "left" },
  Command { id: :move(:right), label: "Move right", keys: "right" },
  Command { id: :move(:up), label: "Move up", keys: "up" },
  Command { id: :move(:down), label: "Move down", keys: "down" },
  Command { id: :erase, label: "Erase the digit, or else its marks", keys: "backspace" },
  Command { id: :pencil, label: "Switch the pencil on or off", keys: "p" },
  Command { id: :pencil_all, label: "Pencil all, while the pencil is on", keys: "a" },
  Command { id: :carry_across, label: "Note the row's carry out of this place", keys: "r" },
  Command { id: :carry_down, label: "Note the column's carry out of this place", keys: "c" },
  Command { id: :add_across, label: "Add up the row", keys: "shift+r" },
  Command { id: :add_down, label: "Add up the column", keys: "shift+c" },
  Command { id: :hint, label: "Ask for a hint, and then for its working", keys: "h" },
  Command { id: :undo, label: "Undo", keys: "mod+z" },
  Command { id: :redo, label: "Redo", keys: "mod+shift+z" },
  Command { id: :help, label: "Show these keys", keys: "?" },
]

const figure_keys: List<Command<Int>> =
  List.filled_by(10, figure => { Command { id: figure, label: "{figure}", keys: "{figure}" } })

var listener = shortcuts.Listener()
var figure_listener = shortcuts.Listener()
var is_help_open = false

pub fn show_help() { @is_help_open = true }

pub fn press(event: KeyEvent) {
  // A key that's held down repeats, and a held 1 mustn't become 11.
  if @figure_listener.press(event, figure_keys) is some(figure) and not event.repeat {
    choosing.type_figure(figure)
  }

  action = @listener.press(event, @commands) else return

  // Only the arrows, Undo and Redo go on while they're held.
  if not event.repeat or action is :move(_) | :undo | :redo { run(action) }
}

fn run(action: Action) {
  match action {
    :move(direction) => move(direction)
    :erase => game.erase()
    :pencil => game.switch_pencil()
    :pencil_all => choosing.pencil_all()
    :carry_across => if game.selected is some(spot) { cycle_carry_above(spot, :row(spot.row)) }
    :carry_down => if game.selected is some(spot) { cycle_carry_above(spot, :column(spot.column)) }
    :add_across => if game.selected is some(spot) { game.add_up(:row(spot.row)) }
    :add_down => if game.selected is some(spot) { game.add_up(:column(spot.column)) }
    :hint => hinting.ask()
    :undo => game.step_back()
    :redo => game.step_forward()
    :help => show_help()
  }
}

fn move(direction: Direction) {
  from = game.selected else return
  to = cursor.neighbor(game.grade, game.stone.worn_spots(), from, direction) else return
  game.select(to)
  monument.focus(to)
}

fn cycle_carry_above(spot: Spot, line: Line) {
  if Place.of(spot.place + 1) is some(above) { game.cycle_carry(line, above) }
}

pub view Help() {
  if @is_help_open {
    <dialog.Dialog class="paper light stack" aria-label="Keys" on.close={@is_help_open = false}>
      <h2>"Keys"</h2>
      <p>
        "Type a number from 0 to 19 to carve it on the selected digit. While the pencil is on, that marks it as a candidate, or takes the mark off."
      </p>
      <shortcuts.Sheet commands={@commands}/>
      <button on.click={@is_help_open = false}>"Close"</button>
    </dialog.Dialog>
  }
}
