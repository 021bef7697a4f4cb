// Draws the stone, with its table of numerals.
import icons { Icon }
import ./carving { Digit, Face }
import ./game
import ./glyph { Relief }
import ./grid { Index, Line, Spot, totals }
import ./names
import ./notebook { Tick }
import ./setter { Grade }
import ./wording

// The style sheets have this same test for a phone that's held sideways.
const sideways_phone = "(30rem <= width < 66rem) and (height < 30rem)"

pub view Monument() {
  // So short a screen would otherwise show only the foot of a stone that's opened from below.
  task open_at_top {
    _ = await Window.next_frame()  // Until then, Back or a reload may put back an old scroll.
    if Window.matches_media(sideways_phone) { Window.scroll("html", 0, 0) }
  }

  // Keys go to the selected digit, so the focus mustn't be left behind on another.
  task follow_selection {
    restart on game.selected

    has_focus = Window.find(".monument .worn", "id").any(((_, is_focused)) => is_focused)
    if has_focus and game.selected is some(spot) { focus(spot) }
  }

  grade = game.grade

  <section class="monument {grade.name}" class.restored={game.is_restored} aria-label="The stone">
    <Crest/>
    <div class="tier headings">
      <span></span>
      for column in grade.column_indexes() { <span class="label">{names.tribute(column)}</span> }
    </div>
    for row in grade.row_indexes() {
      <div class="tier" class.totals={row == totals}>
        <div class="town label"><Icon name={town_sign(row)}/>{names.town(row)}</div>
        for column in grade.column_indexes() {
          <Numeral grade={grade} row={row} column={column}/>
        }
        <div class="place-values label" aria-hidden="true">
          for place in grade.places_from_top() { <span>"×{grid.place_values[place]}"</span> }
        </div>
      </div>
    }
  </section>
}

pub fn focus(spot: Spot) { Window.focus("spot-{spot.number()}") }

view Numeral(grade: Grade, row: Index, column: Index) {
  is_total = row == totals or column == totals

  <div class="numeral" class.total={is_total} class.row-total={column == totals}>
    for place in grade.places_from_top() {
      spot = Spot { row, column, place }
      if game.stone.face(spot) is some(face) {
        <Carving spot={spot} face={face}/>
      } else {
        <div class="face blank">
          if not is_total { <Icon name={tribute_sign(column)}/> }
        </div>
      }
    }
    if column == totals { <Seal line={:row(row)}/> }
    if row == totals { <Seal line={:column(column)}/> }
  </div>
}

// Beside a total, this says whether its line adds up, once all its digits are in.
view Seal(line: Line) {
  <div class="seal" class.across={line is :row(_)}>
    <Tick verdict={game.work.line_verdict(line)} subject="The {names.line(line)}"/>
  </div>
}

view Carving(spot: Spot, face: Face) {
  live digit = game.work.digit(spot)
  live marks = game.work.marks(spot)
  live reading = if @digit is some(value) {
    "{value}"
  } else if @marks.is_empty() {
    "worn"
  } else {
    "worn, {wording.pencilled(@marks)}"
  }

  if face.is_worn() and not game.is_restored {
    <button
      class="plain face worn"
      id="spot-{spot.number()}"
      aria-label="{names.spot(spot)}: {@reading}"
      aria-pressed={game.selected == spot}
      tabindex={if game.selected == spot { 0 } else { -1 }}
      on.focus={if game.selected != spot { game.select(spot) }}
      on.click={game.select(spot)}
    >
      if not @marks.is_empty() { <Slip marks={@marks}/> }
      <Relief face={face} seed={spot.number()} recarved={@digit}/>
    </button>
  } else {
    <div class="face" role="img" aria-label="{names.spot(spot)}: {@reading}">
      <Relief
        face={face}
        seed={spot.number()}
        recarved={if face.is_worn() { @digit } else { none }}
      />
    </div>
  }
}

const most_marks_shown = 3

// Pencil marks go on a slip of paper above the face, so that they hide nothing that survives.
view Slip(marks: List<Digit>) {
  <span class="slip" aria-hidden="true">
    if marks.size > most_marks_shown {
      <Icon name={icons.pencil}/>
    } else {
      {marks.map(digit => "{digit}").join(",")}
    }
  </span>
}

// The sun rising between two scrolls.
view Crest() {
  <svg class="crest" viewBox="-130 -44 260 48" aria-hidden="true">
    for side in [-1, 1] {
      <g transform="scale({side} 1)">
        <path d="M44 0h16v-9h9v-9h9v-9h24v27h-16v-17h8v8"/>
        <path d="M108 0h7v-8h7v8h6"/>
      </g>
    }
    for ray in -3..=3 { <path d="M-4 -30l4 -9l4 9" transform="rotate({ray * 26})"/> }
    <path d="M-25 0a25 25 0 0 1 50 0ZM-16 0a16 16 0 0 1 32 0"/>
    <circle cy="-5.5" r="3"/>
  </svg>
}

fn town_sign(row: Index) -> icons.Drawing {
  match row {
    0 => icons.bird
    1 => icons.turtle
    2 => icons.rabbit
    else => icons.sun
  }
}

fn tribute_sign(column: Index) -> icons.Drawing {
  match column {
    0 => icons.bean
    1 => icons.gem
    else => icons.feather
  }
}
