import random { Rng }
import test_tabs { css, open_tab }
import ./carving { Digit }
import ./playing { carve, face, marked, reading }
import ./wording

with test_tabs

test "undo takes back one change, however often the same digit was pressed" {
  tab = open_tab("/")
  carve(tab, "Turtle jade, ones", 7)
  tab.click("Carve 9")
  tab.click("Carve 9")
  tab.click("Undo")
  expect reading(tab, "Turtle jade, ones") == "7"
  tab.click("Undo")
  expect tab.is_disabled("Undo")
  tab.click("Redo")
  expect reading(tab, "Turtle jade, ones") == "7"
}

test "Undo keeps the last 200 moves" {
  set_time_limit(120s)
  tab = open_tab("/")
  for move in 0..201 {
    tab.press(if move % 2 == 0 { "6" } else { "7" })
  }

  for _ in 0..200 {
    expect tab.is_enabled("Undo")
    tab.press("control+z")
  }

  expect tab.is_disabled("Undo") and reading(tab, "Heron total, ones") == "6"
}

// A plain model of the first stone's twenties of the Heron total, which may be 0 to 10.
data Cell { digit: Int? = none, marks: List<Int> = [] }

data Model {
  now: Cell = Cell {},
  undone: List<Cell> = [],
  earlier: List<Cell> = [],
  is_pencil_on: Bool = false,
}

fn Model.put(edit self, take cell: Cell) {
  if cell == @now { return }
  @earlier.push(@now)
  @undone = []
  @now = cell
}

fn Model.enter(edit self, digit: Int) {
  if digit > 10 { return }
  if not @is_pencil_on { return @put(Cell { ..@now, digit }) }
  if @now.digit is not none { return }
  others = @now.marks.filter(mark => mark != digit)
  @put(Cell { marks: if @now.marks.has(digit) { others } else { (others + [digit]).sorted() } })
}

// Of the numbers with two figures only 10 is allowed here, so the pencil takes any other as two.
fn Model.type_in(edit self, number: Int) {
  if @is_pencil_on and number > 10 {
    @enter(1)
    @enter(number - 10)
  } else {
    @enter(number)
  }
}

type Deed =
  | type_number(Digit)
  | press(Digit)
  | switch_pencil
  | pencil_all
  | erase
  | start_over(is_agreed: Bool)
  | undo
  | redo
  | reload

fn random_deed(edit rng: Rng) -> Deed {
  digit = rng.below(20)
  deeds: [Deed; 14] = [
    :type_number(digit),
    :type_number(digit),
    :type_number(10),
    :press(digit),
    :switch_pencil,
    :switch_pencil,
    :pencil_all,
    :erase,
    :erase,
    :start_over(digit < 12),
    :undo,
    :undo,
    :redo,
    :reload,
  ]
  deeds[rng.below(deeds.size)]
}

test "keys, presses, Undo and reloads agree with a plain model" {
  set_time_limit(120s)
  label = "Heron total, twenties"
  tab = open_tab("/")
  var model = Model {}, rng = random.new(each(1..=8))
  for _ in 0..60 {
    tab.click(face(label))
    match random_deed(edit rng) {
      :type_number(digit) => {
        for figure in "{digit}".chars { tab.press("{figure}") }
        model.type_in(digit)
      }
      :press(digit) => {
        tab.click(css(".candidate", text: "{digit}"))
        model.enter(digit)
      }
      :switch_pencil => {
        tab.press("p")
        model.is_pencil_on = not model.is_pencil_on
      }
      :pencil_all => {
        tab.press("a")
        if model.is_pencil_on and model.now.digit is none {
          model.put(Cell { marks: List.filled_by(11, mark => mark) })
        }
      }
      :erase => {
        tab.press("backspace")
        model.put(if model.now.digit is none { Cell {} } else { Cell { marks: model.now.marks } })
      }
      :start_over(is_agreed) => {
        tab.click("Start over")
        if model.now != (Cell {}) {
          tab.click(if is_agreed { "Clear the stone" } else { "Keep my work" })
        }

        if is_agreed { model.put(Cell {}) }
      }
      :undo => {
        tab.press("control+z")
        if model.earlier.pop() is some(cell) { model.undone.push(replace(edit model.now, cell)) }
      }
      :redo => {
        tab.press("control+shift+z")
        if model.undone.pop() is some(cell) { model.earlier.push(replace(edit model.now, cell)) }
      }
      :reload => {
        tab.reload()
        tab.click(face(label))
        model = Model { now: model.now }
      }
    }

    shown: List<Int> = if model.now.digit is none { model.now.marks } else { [] }
    worn = if shown.is_empty() { "worn" } else { "worn, pencilled {wording.choices(shown)}" }
    expect reading(tab, label) == (model.now.digit.map(digit => "{digit}") else worn)
    expect marked(tab) == shown.map(mark => "{mark}").join(" ")
    expect tab.is_checked("Pencil") == model.is_pencil_on
    expect tab.is_disabled("Undo") == model.earlier.is_empty()
    expect tab.is_disabled("Redo") == model.undone.is_empty()
  }
}
