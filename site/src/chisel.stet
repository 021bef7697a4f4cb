// The selected digit close up, and the twenty carvings that it could be given.
import icons { Icon }
import ./carving { Digit, Face, all_digits }
import ./choosing { Reply }
import ./game
import ./glyph { Clashes, Glyph, Relief }
import ./grid { Spot }
import ./names
import ./tool { Tool }
import ./wording

pub view Chisel(spot: Spot, face: Face) {
  live recarved = game.work.digit(spot)
  live marks = game.work.marks(spot)
  live ruled_out: Digit? = if choosing.reply is some(:ruled_out(digit)) { digit } else { none }

  <section class="chisel paper light" class.pencilling={game.is_pencil_on} aria-label="Chisel">
    <div class="close-up tablet layered">
      <Relief
        face={face}
        seed={spot.number()}
        recarved={if @ruled_out is none { @recarved } else { none }}
      />
      if @ruled_out is some(digit) { <Clashes face={face} digit={digit}/> }
    </div>
    <div class="caption">
      <h2>{names.spot(spot)}</h2>
      <p role="status" class.refusal={choosing.reply is some(:ruled_out(_) | :erase_first)}>
        {status(face, choosing.reply)}
      </p>
      <p class="prompt">
        if game.is_pencil_on {
          "Press each digit that it could still be."
        } else {
          "Let the sums decide, and press the digit to carve."
        }
      </p>
    </div>
    <Tool
      label="Erase"
      icon={icons.eraser}
      disabled={@recarved is none and @marks.is_empty()}
      on.click={game.erase()}
    />
    <Pencil marks={@marks}/>
    <div class="candidates">
      for digit in all_digits {
        <Candidate
          digit={digit}
          is_allowed={face.allows(digit)}
          is_chosen={@recarved == digit}
          is_marked={@marks.has(digit)}
        />
      }
    </div>
  </section>
}

fn status(face: Face, reply: Reply?) -> Text {
  match reply {
    none => "What survives allows {wording.choices(face.candidates().map(digit => Int(digit)))}."
    some(:half_typed) => "Type a second figure for 10 to 19."
    some(:erase_first) => "To pencil this digit, erase it first."
    some(:ruled_out(digit)) =>
      wording.objection(face, digit) else panic("a refused digit should clash with its face")
  }
}

view Pencil(marks: List<Digit>) {
  <div class="pencil">
    <label class="paper-control">
      <input
        type="checkbox"
        role="switch"
        checked={game.is_pencil_on}
        on.change={game.switch_pencil()}
      />
      "Pencil"
    </label>
    <button
      class="small paper-control"
      disabled={not game.is_pencil_on}
      on.click={choosing.pencil_all()}
    >
      "Pencil all"
    </button>
    // The keys work wherever the focus is, so a screen reader is told here what they did.
    <p class="sr-only" role="status">
      if game.is_pencil_on { "The pencil is on. " } else { "The pencil is off. " }
      if not marks.is_empty() { "You've {wording.pencilled(marks)}." }
    </p>
  </div>
}

// One that's ruled out can still be pressed, to see why.
view Candidate(digit: Digit, is_allowed: Bool, is_chosen: Bool, is_marked: Bool) {
  live label = if not is_allowed {
    "Why not {digit}?"
  } else if game.is_pencil_on {
    "Pencil {digit}"
  } else if is_marked {
    "Carve {digit}, pencilled"
  } else {
    "Carve {digit}"
  }

  live is_pressed = if game.is_pencil_on { is_marked } else { is_chosen }

  <button
    class="plain candidate"
    class.allowed={is_allowed}
    class.chosen={is_chosen}
    class.marked={is_marked}
    aria-label={@label}
    aria-pressed={if is_allowed { @is_pressed }}
    on.click={choosing.choose(digit)}
  >
    <Glyph digit={digit}/>
    <span>"{digit}"</span>
  </button>
}
