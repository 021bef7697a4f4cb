// What the page calls the parts of the table. The rows are towns, and the columns are their
// tribute.
import ./grid { Index, Line, Place, Spot, totals }

pub table town(row: Index) -> Str {
  0    => "Heron"
  1    => "Turtle"
  2    => "Rabbit"
  else => "Totals"
}

pub table tribute(column: Index) -> Str {
  0    => "Cacao"
  1    => "Jade"
  2    => "Plumes"
  else => "Totals"
}

pub table place(place: Place) -> Str {
  0    => "ones"
  1    => "twenties"
  else => "four-hundreds"
}

pub fn line(line: Line) -> Text {
  match line {
    :row(row) => "{town(row)} row"
    :column(column) => "{tribute(column)} column"
  }
}

pub fn numeral(row: Index, column: Index) -> Text {
  if row == totals and column == totals { return "Grand total" }
  if row == totals { return "{tribute(column)} total" }
  if column == totals { return "{town(row)} total" }
  "{town(row)} {tribute(column).lower_ascii()}"
}

pub fn spot(spot: Spot) -> Text { "{numeral(spot.row, spot.column)}, {place(spot.place)}" }
