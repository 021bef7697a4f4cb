// The selected digit close up, and the twenty carvings that it could be given.
import icons
import ./carving { Digit, Face, all_digits }
import ./game
import ./glyph { Clashes, Glyph, Relief }
import ./grid { Spot }
import ./names
import ./tool { Tool }
import ./wording

pub view Chisel(spot: Spot, face: Face) {
  live recarved = game.work.digit(spot)

  // A 1 that's refused is no mistake yet, if it could be the start of a number that fits.
  live is_half_typed = game.has_typed_one and face.candidates().any(digit => digit >= 10)
  live refused: Digit? = if @is_half_typed { none } else { game.refused }

  <section class="chisel paper light" aria-label="Chisel">
    <div class="close-up">
      <Relief
        face={face}
        seed={spot.number()}
        recarved={if @refused is none { @recarved } else { none }}
      />
      if @refused is some(digit) { <Clashes face={face} digit={digit}/> }
    </div>
    <div class="caption">
      <h2>{names.spot(spot)}</h2>
      <p role="status" class.refusal={@refused is not none}>
        if @refused is some(digit) {
          {wording.objection(face, digit) else panic("a refused digit should clash with its face")}
        } else if @is_half_typed {
          "Type a second figure for 10 to 19."
        } else {
          "What survives allows {wording.choices(face.candidates().map(digit => Int(digit)))}."
        }
      </p>
      <p class="prompt">"Let the sums decide, and press the digit to carve."</p>
    </div>
    <Tool label="Erase" icon={icons.eraser} disabled={@recarved is none} on.click={game.erase()}/>
    <div class="candidates">
      for digit in all_digits {
        <Candidate digit={digit} is_allowed={face.allows(digit)} is_chosen={@recarved == digit}/>
      }
    </div>
  </section>
}

// One that's ruled out can still be pressed, to see why.
view Candidate(digit: Digit, is_allowed: Bool, is_chosen: Bool) {
  <button
    class="plain candidate"
    class.allowed={is_allowed}
    aria-label={if is_allowed { "Carve {digit}" } else { "Why not {digit}?" }}
    aria-pressed={if is_allowed { is_chosen }}
    on.click={game.recarve(digit)}
  >
    <Glyph digit={digit}/>
    <span>"{digit}"</span>
  </button>
}
