// The foot of the notebook, where hints are asked for and given.
import icons { Icon }
import ./deduction { Deduction }
import ./game
import ./wording

pub view Advice() {
  live button_label = match game.hint {
    none => "Hint"
    some(:mistake(_) | :wrong_marks(_)) => "Rub it out"
    some(:lone_mark(_, _)) => "Write it in"
    some(:step(_)) => if game.is_hint_explained { "Write it in" } else { "Show me" }
  }

  fn go_on() {
    if game.is_hint_explained
        or game.hint is some(:mistake(_) | :wrong_marks(_) | :lone_mark(_, _)) {
      game.follow_hint()
    } else {
      game.ask_for_hint()
    }
  }

  <footer class="advice" class.has-hint={game.hint is not none}>
    <div role="status">
      match game.hint {
        none => <p>
          "Add from the ones upward. Press a dashed circle to note what was carried into that place."
        </p>
        some(:mistake(unknown)) => <p>
          "Something has gone astray. Look again at {wording.unknown(unknown)}."
        </p>
        some(:wrong_marks(spot)) => <p>
          "Look again at your pencil marks on {wording.unknown(:digit(spot))}. It's none of those."
        </p>
        some(:lone_mark(spot, digit)) => <p>
          "Your pencilled {digit} is the only one left for {wording.unknown(:digit(spot))}."
        </p>
        some(:step(step)) => <Step step={step}/>
      }
    </div>
    <button on.click={go_on()}><Icon name={icons.lightbulb}/>{@button_label}</button>
  </footer>
}

view Step(step: Deduction) {
  live options = game.work.pencilled_options()
  live addends = game.grade.indexes_along(step.sum.line).size - 1

  if game.is_hint_explained {
    <p class="working">{wording.working(@options, step, @addends)}</p>
    <p>{wording.conclusion(game.work, step)}</p>
  } else {
    <p>"Look at {wording.place_sum(step.sum)}. They settle {wording.goal(step)}."</p>
  }
}
