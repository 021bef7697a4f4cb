// The foot of the notebook, where hints are asked for and given.
import icons { Icon }
import ./deduction { Deduction }
import ./game
import ./hinting { Stage }
import ./wording

table button_label(stage: Stage) -> Str {
  :unasked                             => "Hint"
  :pointing(_)                         => "Show me"
  :told(:mistake(_) | :wrong_marks(_)) => "Rub it out"
  :told(:lone_mark(_, _) | :step(_))   => "Write it in"
}

pub view Advice() {
  <footer class="advice" class.has-hint={hinting.stage is not :unasked}>
    <div role="status">
      match hinting.stage {
        :unasked => <p>
          "Add from the ones upward. Press a dashed circle to note what was carried into that place."
        </p>
        :pointing(step) => <p>
          "Look at {wording.place_sum(step.sum)}. They settle {wording.goal(step)}."
        </p>
        :told(:mistake(unknown)) => <p>
          "Something has gone astray. Look again at {wording.unknown(unknown)}."
        </p>
        :told(:wrong_marks(spot)) => <p>
          "Look again at your pencil marks on {wording.unknown(:digit(spot))}. It's none of those."
        </p>
        :told(:lone_mark(spot, digit)) => <p>
          "Your pencilled {digit} is the only one left for {wording.unknown(:digit(spot))}."
        </p>
        :told(:step(step)) => <Working step={step}/>
      }
    </div>
    <button on.click={if hinting.stage is :told(_) { hinting.follow() } else { hinting.ask() }}>
      <Icon name={icons.lightbulb}/>{button_label(hinting.stage)}
    </button>
  </footer>
}

view Working(step: Deduction) {
  live options = game.work.pencilled_options()
  live addends = game.grade.indexes_along(step.sum.line).size - 1

  <p class="working">{wording.working(@options, step, @addends)}</p>
  <p>{wording.conclusion(game.work, step)}</p>
}
