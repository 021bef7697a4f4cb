// The selected digit close up, and the twenty carvings that it could be given.
import icons { Icon }
import ./carving { Digit, Face, all_digits }
import ./game { Refusal }
import ./glyph { Clashes, Glyph, Relief }
import ./grid { Spot }
import ./names
import ./tool { Tool }
import ./wording

pub view Chisel(spot: Spot, face: Face) {
  live recarved = game.work.digit(spot)
  live marks = game.work.marks(spot)
  live must_erase = game.is_pencil_on and @recarved is not none

  // A 1 that's refused is no mistake yet, if it could be the start of a number that fits.
  live is_half_typed = game.has_typed_one and face.candidates().any(digit => digit >= 10)
  live refused: Refusal? = if not @is_half_typed {
    game.refused
  } else if @must_erase {
    :recarved
  } else {
    none
  }

  <section class="chisel paper light" class.pencilling={game.is_pencil_on} aria-label="Chisel">
    <div class="close-up">
      <Relief
        face={face}
        seed={spot.number()}
        recarved={if @refused is some(:ruled_out(_)) { none } else { @recarved }}
      />
      if @refused is some(:ruled_out(digit)) { <Clashes face={face} digit={digit}/> }
    </div>
    <div class="caption">
      <h2>{names.spot(spot)}</h2>
      <p role="status" class.refusal={@refused is not none}>
        if @refused is some(:ruled_out(digit)) {
          {wording.objection(face, digit) else panic("a refused digit should clash with its face")}
        } else if @refused is some(:recarved) {
          "To pencil this digit, erase it first."
        } else if @is_half_typed {
          "Type a second figure for 10 to 19."
        } else {
          "What survives allows {wording.choices(face.candidates().map(digit => Int(digit)))}."
        }
      </p>
      <p class="prompt">
        if game.is_pencil_on {
          "Press each digit that it could still be."
        } else {
          "Let the sums decide, and press the digit to carve."
        }
      </p>
    </div>
    <Tool
      label="Erase"
      icon={icons.eraser}
      disabled={@recarved is none and @marks.is_empty()}
      on.click={game.erase()}
    />
    <Pencil marks={@marks}/>
    <div class="candidates">
      for digit in all_digits {
        <Candidate
          digit={digit}
          is_allowed={face.allows(digit)}
          is_chosen={@recarved == digit}
          is_marked={@marks.has(digit)}
        />
      }
    </div>
  </section>
}

view Pencil(marks: List<Digit>) {
  <div class="pencil">
    <label>
      <input
        type="checkbox"
        role="switch"
        checked={game.is_pencil_on}
        on.change={game.switch_pencil()}
      />
      "Pencil"
    </label>
    <button class="small" disabled={not game.is_pencil_on} on.click={game.pencil_all()}>
      "Pencil all"
    </button>
    // The keys work wherever the focus is, so a screen reader is told here what they did.
    <p class="sr-only" role="status">
      if game.is_pencil_on { "The pencil is on. " } else { "The pencil is off. " }
      if not marks.is_empty() { "You've {wording.pencilled(marks)}." }
    </p>
  </div>
}

// One that's ruled out can still be pressed, to see why.
view Candidate(digit: Digit, is_allowed: Bool, is_chosen: Bool, is_marked: Bool) {
  live label = if not is_allowed {
    "Why not {digit}?"
  } else if game.is_pencil_on {
    "Pencil {digit}"
  } else if is_marked {
    "Carve {digit}, pencilled"
  } else {
    "Carve {digit}"
  }

  live is_pressed = if game.is_pencil_on { is_marked } else { is_chosen }

  <button
    class="plain candidate"
    class.allowed={is_allowed}
    class.chosen={is_chosen}
    class.marked={is_marked}
    aria-label={@label}
    aria-pressed={if is_allowed { @is_pressed }}
    on.click={game.choose(digit)}
  >
    <Glyph digit={digit}/>
    <span>"{digit}"</span>
  </button>
}
