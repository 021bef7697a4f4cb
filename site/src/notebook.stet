// The two sums that pass through the selected digit, in our own figures, with room for carries.
import icons { Icon }
import ./advice { Advice }
import ./deduction { PlaceSum, Unknown }
import ./game
import ./grid { Index, Line, Spot, totals }
import ./hinting
import ./names
import ./wording
import ./work { Verdict }

pub view Notebook(spot: Spot) {
  <div class="notebook paper light">
    for i, line in spot.lines() key i { <Addition line={line}/> }
    <Advice/>
  </div>
}

view Addition(line: Line) {
  live indexes = game.grade.indexes_along(line)

  // The button goes once its line is ticked, and the tabindex then keeps the focus on this sum.
  <section
    class="addition"
    aria-label={names.line(line)}
    tabindex="-1"
    style.--numerals={@indexes.size}
  >
    <div class="heading">
      <h2>
        <Icon name={if line is :row(_) { icons.move_right } else { icons.move_down }}/>
        {names.line(line)}
      </h2>
      if game.work.offers_adding(line) {
        <button
          class="small paper-control"
          aria-label="Add it up: {names.line(line)}"
          on.click={game.add_up(line)}
        >
          "Add it up"
        </button>
      }
    </div>
    <p class="misfit" role="status">
      if game.last_added == line and wording.misfit(game.work, line) is some(reason) { {reason} }
    </p>
    for place in game.grade.places_from_top() {
      <PlaceRow sum={PlaceSum { line, place }} indexes={@indexes}/>
    }
    <div class="figures whole">
      <span class="caption">"in all"</span>
      for along in @indexes {
        <Sign along={along} last="="/>
        <span>{game.work.numeral(line, along).map(value => value.with_commas()) else "?"}</span>
      }
      <Tick verdict={game.work.line_verdict(line)} subject="The {names.line(line)}"/>
    </div>
  </section>
}

view PlaceRow(sum: PlaceSum, indexes: List<Index>) {
  live is_hinted = hinting.hint is some(:step(step)) and step.sum == sum

  <div class="figures" class.current={game.selected?.place == sum.place} class.hinted={@is_hinted}>
    <span class="caption">"×{grid.place_values[sum.place]}"</span>
    if game.stone.largest_carry(sum.line, sum.place) > 0 {
      <Carry sum={sum}/>
    } else {
      <span></span>
    }
    for along in indexes {
      <Sign along={along} last="→"/>
      <Figure spot={sum.line.spot(along, sum.place)}/>
    }
    if game.stone.reaches(sum.line, totals, sum.place) {
      <Tick verdict={game.work.place_verdict(sum)} subject="This place"/>
    }
  </div>
}

// A place by itself is no equation, since some of it may be carried, so it gets an arrow.
view Sign(along: Index, last: Str) {
  if along > 0 {
    <span class="sign">
      if along == totals { {last} } else { "+" }
    </span>
  }
}

view Carry(sum: PlaceSum) {
  live noted = game.work.written_at(Unknown.carry(sum.line, sum.place))

  <button
    class="plain carry"
    class.noted={@noted is not none}
    aria-label="Carry into {wording.place_sum(sum)}: {@noted.map(value => "{value}") else "not noted"}"
    on.click={game.cycle_carry(sum.line, sum.place)}
  >
    if @noted is some(value) { "+{value}" }
  </button>
}

// A figure's box has room for two short lines of small type. So a longer list from the stone, such
// as "5–10, 12 or 14", shows as "?", and is left for the chisel to give.
const longest_list_shown = 12

// Until it's recarved, a worn digit shows its pencil marks, or else what the stone allows.
view Figure(spot: Spot) {
  live digit = game.work.digit(spot)
  live marks = game.work.marks(spot)
  live is_pencilled = not @marks.is_empty()
  live listed = if @is_pencilled { @marks } else { game.stone.candidates(spot) }
  live could_be = wording.choices(@listed.map(value => Int(value)))
  live heard = if @is_pencilled { wording.pencilled(@marks) } else { @could_be }

  if game.stone.is_worn(spot) {
    <button
      class="plain figure"
      class.open={@digit is none}
      class.pencilled={@is_pencilled}
      aria-label="Go to {names.spot(spot)}: {@digit.map(value => "{value}") else @heard}"
      aria-pressed={game.selected == spot}
      on.click={game.select(spot)}
    >
      if @digit is some(value) {
        "{value}"
      } else if @is_pencilled or @could_be.char_count() <= longest_list_shown {
        {@could_be.replace(" or", ",")}
      } else {
        "?"
      }
    </button>
  } else if game.stone.is_carved(spot) and @digit is some(value) {
    <span class="figure">"{value}"</span>
  } else {
    <span class="figure uncarved">"·"</span>
  }
}

pub view Tick(verdict: Verdict, subject: Str) {
  match verdict {
    :open => {}
    :exact => <span class="tick exact" role="img" aria-label="{subject} adds up">
      <Icon name={icons.check}/>
    </span>
    :wrong => <span class="tick wrong" role="img" aria-label="{subject} doesn't add up">
      <Icon name={icons.x}/>
    </span>
  }
}
