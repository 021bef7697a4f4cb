import test_tabs { BoundingBox, open_tab }
import ./names
import ./playing { face, selected_name }
import ./setter { Grade }

// Where Left or Right should lead, going only by where the worn digits are on the screen.
fn seen_beside(boxes: [BoundingBox], from: Int, way: F64) -> Int {
  here = boxes[from]
  var ahead = List<(Int, Int, Int, Int)>()
  for at, box in boxes {
    (across, down) = (pixels((box.x - here.x) * way), pixels(box.y - here.y))
    if across > 0 { ahead.push((across, down.abs(), down, at)) }
  }

  ahead.min()?.3 else from
}

fn pixels(length: F64) -> Int {
  length.round().to_int() else panic("a length should be finite")
}

test "Left and Right stop in the next column, at the digit that looks nearest in height"
    with test_tabs {
  set_time_limit(120s)
  (grade, number) = each((Grade.step, 392), (Grade.lintel, 1), (Grade.altar, 3), (Grade.stela, 1))
  worn = setter.set(grade, number).stone.worn_spots().map(spot => names.spot(spot))
  tab = open_tab("/?stone={grade.name}-{number}")
  boxes = worn.map(name => tab.bounding_box(face(name)))
  for from, name in worn {
    for (key, way) in [("left", -1.0), ("right", 1.0)] {
      tab.press_in(face(name), key)
      expect selected_name(tab) == worn[seen_beside(boxes, from, way)]
    }
  }
}

test "height is as the stone is drawn, and a tie goes to the upper digit" {
  heron_ones = Spot { row: 0, column: 1, place: 0 }
  turtle_ones = Spot { row: 1, column: 1, place: 0 }
  total_twenties = Spot { row: totals, column: 1, place: 1 }

  // A Step has no Rabbit row, so its totals come straight after the Turtle's ones.
  from_ones = Spot { row: 1, column: 0, place: 0 }
  expect neighbor(:step, [heron_ones, total_twenties], from_ones, :right) == total_twenties

  // Both are one face away, but there's a gap between the rows.
  from_twenties = Spot { row: 1, column: totals, place: 1 }
  expect neighbor(:step, [heron_ones, turtle_ones], from_twenties, :left) == turtle_ones

  turtle_top = Spot { ..turtle_ones, place: 2 }
  expect neighbor(:altar, [turtle_ones, turtle_top], from_twenties, :left) == turtle_top
}
