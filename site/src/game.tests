import random { Rng }
import test_tabs { BrowserTab, css, open_tab, wait }
import ./carving { Digit }
import ./playing { carve, face, marked, press_each, reading }
import ./saves { forge_save, save_key, with_carving }
import ./wording

with test_tabs

test "each stone keeps its own digits and carries, through a reload too" {
  tab = open_tab("/")
  carve(tab, "Heron total, ones", 6)
  tab.click("Carry into the twenties of the Heron row: not noted")
  tab.click("Next stone")
  expect tab.is_visible("0 of 6 recarved") and tab.is_disabled("Undo")
  tab.click("Previous stone")
  tab.reload()
  expect reading(tab, "Heron total, ones") == "6"
  tab.click(face("Heron total, ones"))
  expect tab.is_visible("Carry into the twenties of the Heron row: 0")
}

test "two tabs share a stone, and Undo in one can't erase the other's work" {
  (one, other) = (open_tab("/"), open_tab("/"))
  carve(one, "Heron total, ones", 5)
  wait(1s)
  carve(other, "Turtle jade, ones", 9)
  wait(1s)
  expect one.is_visible("2 of 6 recarved") and other.is_visible("2 of 6 recarved")
  expect one.is_disabled("Undo")
}

// Another tab carves the Turtle's jade as 9, and this one isn't told.
fn miss_a_carving(tab: BrowserTab, slug: Str = "step-1") {
  forge_save(tab, [(slug, with_carving("Turtle jade, ones", 9))], is_heard: false)
}

test "a tab that missed another's work doesn't save over it" {
  tab = open_tab("/")

  // These leave something to erase, undo and redo, and a hint to write in.
  press_each(tab, "5 6 control+z h h")
  tab.click(face("Heron total, ones"))
  miss_a_carving(tab)
  if each(true, false) {
    tab.click(each("Carve 6", "Erase", "Undo", "Redo", "Write it in", "Add it up: Heron row"))
  } else {
    tab.press(each("7", "r", "backspace", "shift+r"))
  }

  tab.reload()
  expect reading(tab, "Turtle jade, ones") == "9"
}

test "starting over in a tab that missed another's work can bring that work back" {
  tab = open_tab("/")
  miss_a_carving(tab)
  tab.click("Start over")
  tab.click("Clear the stone")
  tab.click("Undo")
  tab.reload()
  expect reading(tab, "Turtle jade, ones") == "9"
}

test "clearing can be undone to work that was saved, unheard, while the question was open" {
  tab = open_tab("/")
  carve(tab, "Heron total, ones", 6)
  tab.click("Start over")
  miss_a_carving(tab)
  tab.click("Clear the stone")
  expect tab.is_visible("0 of 6 recarved")
  tab.click("Undo")
  expect reading(tab, "Turtle jade, ones") == "9"
}

test "a tab that missed another's work on the next stone doesn't save over it" {
  tab = open_tab("/?stone=step-2")
  miss_a_carving(tab)
  tab.click("Previous stone")
  carve(tab, "Heron total, ones", 5)
  tab.reload()
  expect reading(tab, "Turtle jade, ones") == "9" and reading(tab, "Heron total, ones") == "5"
}

test "half a typed number isn't taken back over another tab's work" {
  tab = open_tab("/")
  press_each(tab, "up 1")
  miss_a_carving(tab)
  tab.press("0")
  tab.reload()
  expect reading(tab, "Turtle jade, ones") == "9"
}

test "a move stays on the stone, though the tab had missed a save" {
  tab = open_tab("/")
  miss_a_carving(tab, slug: each("step-1", "step-2"))
  carve(tab, "Heron total, ones", 5)
  expect reading(tab, "Heron total, ones") == "5"
  tab.reload()
  expect reading(tab, "Heron total, ones") == "5"
}

test "a tab on another stone leaves this one's Undo alone" {
  (one, other) = (open_tab("/"), open_tab("/?stone=lintel-1"))
  carve(one, "Heron total, ones", 5)
  other.click("Next stone")
  wait(1s)
  expect one.is_visible("Step 1") and not one.is_disabled("Undo")
}

// A plain model of the first stone's twenties of the Heron total, which may be 0 to 10.
data Cell { digit: Int? = none, marks: List<Int> = [] }

data Model {
  now: Cell = Cell {},
  undone: List<Cell> = [],
  earlier: List<Cell> = [],
  is_pencil_on: Bool = false,
}

fn Model.put(edit self, take cell: Cell) {
  if cell == @now { return }
  @earlier.push(@now)
  @undone = []
  @now = cell
}

fn Model.enter(edit self, digit: Int) {
  if digit > 10 { return }
  if not @is_pencil_on { return @put(Cell { ..@now, digit }) }
  if @now.digit is not none { return }
  others = @now.marks.filter(mark => mark != digit)
  @put(Cell { marks: if @now.marks.has(digit) { others } else { (others + [digit]).sorted() } })
}

// Of the numbers with two figures only 10 is allowed here, so the pencil takes any other as two.
fn Model.type_in(edit self, number: Int) {
  if @is_pencil_on and number > 10 {
    @enter(1)
    @enter(number - 10)
  } else {
    @enter(number)
  }
}

type Deed =
  | type_number(Digit)
  | press(Digit)
  | switch_pencil
  | pencil_all
  | erase
  | start_over(is_agreed: Bool)
  | undo
  | redo
  | reload

fn random_deed(edit rng: Rng) -> Deed {
  digit = rng.below(20)
  deeds: [Deed; 14] = [
    :type_number(digit),
    :type_number(digit),
    :type_number(10),
    :press(digit),
    :switch_pencil,
    :switch_pencil,
    :pencil_all,
    :erase,
    :erase,
    :start_over(digit < 12),
    :undo,
    :undo,
    :redo,
    :reload,
  ]
  deeds[rng.below(deeds.size)]
}

test "keys, presses, Undo and reloads agree with a plain model" {
  set_time_limit(120s)
  label = "Heron total, twenties"
  tab = open_tab("/")
  var model = Model {}, rng = random.new(each(1..=8))
  for _ in 0..60 {
    tab.click(face(label))
    match random_deed(edit rng) {
      :type_number(digit) => {
        for figure in "{digit}".chars { tab.press("{figure}") }
        model.type_in(digit)
      }
      :press(digit) => {
        tab.click(css(".candidate", text: "{digit}"))
        model.enter(digit)
      }
      :switch_pencil => {
        tab.press("p")
        model.is_pencil_on = not model.is_pencil_on
      }
      :pencil_all => {
        tab.press("a")
        if model.is_pencil_on and model.now.digit is none {
          model.put(Cell { marks: List.filled_by(11, mark => mark) })
        }
      }
      :erase => {
        tab.press("backspace")
        model.put(if model.now.digit is none { Cell {} } else { Cell { marks: model.now.marks } })
      }
      :start_over(is_agreed) => {
        tab.click("Start over")
        if model.now != (Cell {}) {
          tab.click(if is_agreed { "Clear the stone" } else { "Keep my work" })
        }

        if is_agreed { model.put(Cell {}) }
      }
      :undo => {
        tab.press("control+z")
        if model.earlier.pop() is some(cell) { model.undone.push(replace(edit model.now, cell)) }
      }
      :redo => {
        tab.press("control+shift+z")
        if model.undone.pop() is some(cell) { model.earlier.push(replace(edit model.now, cell)) }
      }
      :reload => {
        tab.reload()
        tab.click(face(label))
        model = Model { now: model.now }
      }
    }

    shown: List<Int> = if model.now.digit is none { model.now.marks } else { [] }
    worn = if shown.is_empty() { "worn" } else { "worn, pencilled {wording.choices(shown)}" }
    expect reading(tab, label) == (model.now.digit.map(digit => "{digit}") else worn)
    expect marked(tab) == shown.map(mark => "{mark}").join(" ")
    expect tab.is_checked("Pencil") == model.is_pencil_on
    expect tab.is_disabled("Undo") == model.earlier.is_empty()
    expect tab.is_disabled("Redo") == model.undone.is_empty()
  }
}

test "a game that was saved by the first release still opens" {
  tab = open_tab("/")

  // This stays just as it was written. It has a digit, a row's carry and a column's.
  text = `{"stones":{"step-1":{"notes":[{"unknown":9,"value":6},{"unknown":49,"value":0},{"unknown":70,"value":1}]}}}`
  tab.store(:local, save_key, text)
  tab.reload()
  expect reading(tab, "Heron total, ones") == "6" and tab.is_visible("1 of 6 recarved")
  tab.click(face("Heron total, ones"))
  expect tab.is_visible("Carry into the twenties of the Heron row: 0")
  expect tab.is_visible("Carry into the twenties of the Totals column: 1")
}

test "the game goes on when nothing can be saved, or what was saved can't be read" {
  tab = open_tab("/")
  tab.store(:local, save_key, "not JSON")
  tab.reload()
  tab.set_storage_full(true)
  carve(tab, "Heron total, ones", 5)
  expect reading(tab, "Heron total, ones") == "5"
}

test "a move that couldn't be saved is kept, and is saved once there's room" {
  tab = open_tab("/")
  tab.set_storage_full(true)
  carve(tab, "Heron total, ones", 5)
  expect tab.is_visible("Your changes couldn't be saved on this device.")
  tab.click("Next stone")
  tab.set_storage_full(false)
  tab.click("Previous stone")
  tab.reload()
  expect reading(tab, "Heron total, ones") == "5"
}

test "Undo keeps the last 200 moves" {
  set_time_limit(120s)
  tab = open_tab("/")
  for move in 0..201 {
    tab.press(if move % 2 == 0 { "6" } else { "7" })
  }

  for _ in 0..200 {
    expect tab.is_enabled("Undo")
    tab.press("control+z")
  }

  expect tab.is_disabled("Undo") and reading(tab, "Heron total, ones") == "6"
}

test "a save that can't be read is set aside, and the game opens as for a newcomer" {
  tab = open_tab("/?stone=lintel-2")
  tab.store(:local, save_key, "not JSON")
  tab.visit("/")
  expect tab.is_visible("Step 1") and tab.is_visible("0 of 6 recarved")
  expect tab.is_visible("New here? Take the lesson")
  expect tab.stored(:local, "{save_key}.unread") == "not JSON"
}
