// What a restored stone says, and where to go next.
import ./address
import ./game
import ./grid { Index, Table, totals }
import ./names
import ./progress { StoneName }
import ./saving
import ./setter { Grade }

pub view Inscription() {
  live original = game.work.puzzle.original
  live next = saving.progress.unrestored_from(game.name)

  <section class="inscription paper light" role="status">
    <h2>"The stone speaks again"</h2>
    <p>"Every sum is exact, and no other carving would have fitted. It reads:"</p>
    <blockquote>
      for row in game.grade.row_indexes() if row != totals {
        <p>"The town of the {names.town(row)} sent {loads(@original, row, game.grade)}."</p>
      }
      <p>
        "So " <strong>"{@original.numeral(:row(totals), totals).with_commas()} loads"</strong>
        " were laid before this stone, and not one went uncounted."
      </p>
    </blockquote>
    <div class="row">
      if @next != game.name { <Onward class="primary" name={@next}/> }
      if Grade.all.get(Int(game.grade) + 1) is some(grade) {
        <Onward name={saving.progress.unrestored_from(StoneName { grade, number: 1 })}/>
      }
    </div>
  </section>
}

view Onward(name: StoneName, ...button) {
  <button on.click={address.go_to(name)} ...>"On to {name.title()}"</button>
}

// Reads a row out, as in "14 loads of cacao and 11 of jade, 25 in all".
fn loads(table: Table, row: Index, grade: Grade) -> Text {
  var parts = List<Text>()
  for column in 0..grade.columns {
    unit = if column == 0 { " loads" } else { "" }
    parts.push("{table.numeral(:row(row), column)}{unit} of {names.tribute(column).lower_ascii()}")
  }

  last = parts.pop() else panic("every grade has columns")
  "{parts.join(", ")} and {last}, {table.numeral(:row(row), totals).with_commas()} in all"
}
