import random
import test_tabs { BrowserTab, css, open_tab, wait }
import ./names
import ./playing {
  carries, carve, carve_all_but_the_last, face, hold, marked, offered, press_each, reading,
  selected_name, two_digits,
}
import ./saves { saved_text }
import ./setter

with test_tabs

fn expect_moves(tab: BrowserTab, moves: [(Str, Str)]) {
  for (key, reached) in moves {
    tab.press(key)
    expect selected_name(tab) == reached and tab.is_focused(face(reached))
  }
}

test "the arrows move among the worn digits, and stop at the edge" {
  expect_moves(open_tab("/"), [
    ("up", "Heron total, twenties"),
    ("up", "Heron total, twenties"),
    ("down", "Heron total, ones"),
    ("down", "Grand total, twenties"),
    ("left", "Jade total, twenties"),
    ("up", "Turtle jade, ones"),
  ])
}

test "Left and Right don't jump a column that has a worn digit" {
  tab = open_tab("/?stone=step-439")
  expect selected_name(tab) == "Heron cacao, ones"
  expect_moves(tab, [
    ("right", "Turtle jade, ones"),
    ("right", "Heron total, ones"),
    ("right", "Heron total, ones"),
    ("left", "Turtle jade, ones"),
  ])

  tab.visit("/?stone=step-392")
  expect selected_name(tab) == "Heron cacao, ones"
  expect_moves(tab, [("right", "Turtle jade, ones"), ("down", "Jade total, twenties")])
}

const focused_digit = ".monument .worn:focus"

test "Tab leaves the stone, and goes on to the chisel for the same digit" {
  tab = open_tab("/")
  tab.click(face("Heron total, ones"))
  tab.press("tab")
  expect tab.count(css(focused_digit)) == 0 and selected_name(tab) == "Heron total, ones"
  tab.press("shift+tab")
  expect tab.is_focused(face("Heron total, ones"))
  for _ in 0..20 {
    if not tab.is_focused("Carve 5") { tab.press("tab") }
  }

  tab.press("enter")
  expect reading(tab, "Heron total, ones") == "5" and tab.is_visible("1 of 6 recarved")
}

test "the focus follows a hint from one digit to another" {
  tab = open_tab("/")
  tab.click(face(each("Heron total, ones", "Turtle jade, ones", "Grand total, twenties")))
  tab.press("h")
  expect selected_name(tab) == "Heron total, ones"
  expect tab.is_focused(face("Heron total, ones"))
}

test "a hint leaves the focus alone if it's off the stone" {
  tab = open_tab("/")
  tab.click(face("Grand total, twenties"))
  tab.press_in("Hint", "enter")
  expect selected_name(tab) == "Heron total, ones" and tab.is_focused("Show me")
}

test "the stone is one Tab stop, at the selected digit" {
  tab = open_tab("/?stone=lintel-{each(1, 2)}")
  tab.press(each("down", "right"))
  selected = face(selected_name(tab))
  tab.press_in(css("[role=tab][aria-selected=true]"), "tab")
  expect tab.is_focused(selected)
  tab.press("tab")
  expect tab.count(css("nav :focus")) == 1
}

test "however the focus and the selection move, a key changes only the digit that has the focus" {
  set_time_limit(120s)
  keys = "tab tab shift+tab shift+tab left right up down h h 1 5 7 9 backspace r".split(' ').list()
  worn = setter.set(:lintel, 1).stone.worn_spots().map(spot => names.spot(spot))
  tab = open_tab("/?stone=lintel-1")
  var rng = random.new(each(1..=3))
  for _ in 0..60 {
    // In the row of grades, an arrow would go to another stone.
    if tab.count(css("[role=tab]:focus")) > 0 { tab.press("tab") }

    // A screen reader, or a press that slides off a digit, gives it the focus with no click.
    if rng.below(4) == 0 { tab.focus(face(worn[rng.below(worn.size)])) }
    selected = selected_name(tab)
    expect tab.count(css(focused_digit)) == 0 or tab.is_focused(face(selected))

    others = worn.filter(name => name != selected)
    before = others.map(name => reading(tab, name))
    key = keys[rng.below(keys.size)]
    tab.press(key)
    expect others.map(name => reading(tab, name)) == before
    if key.ends_with("tab") { expect selected_name(tab) == selected }
  }
}

test "a number is typed in one figure or two, and can be erased or undone" {
  tab = open_tab("/")
  press_each(tab, "up 1")
  expect reading(tab, "Heron total, twenties") == "1"
  tab.press("0")
  expect reading(tab, "Heron total, twenties") == "10"
  tab.press("3")
  expect reading(tab, "Heron total, twenties") == "3"
  tab.press("backspace")
  expect reading(tab, "Heron total, twenties") == "worn"
  tab.press("control+z")
  expect reading(tab, "Heron total, twenties") == "3"
}

test "a half-typed number doesn't follow the selection" {
  tab = open_tab("/")
  press_each(tab, "up 1 down 5")
  expect reading(tab, "Heron total, twenties") == "1" and reading(tab, "Heron total, ones") == "5"
}

test "a 1 that has been left to stand can be corrected by typing another digit" {
  tab = open_tab("/")
  tab.click(face("Jade total, twenties"))
  tab.press("1")
  wait(10m)
  tab.press("2")
  expect reading(tab, "Jade total, twenties") == "2"
  tab.click("Undo")
  expect reading(tab, "Jade total, twenties") == "1"
}

test "the page asks for a second figure for just as long as it would take one" {
  tab = open_tab("/")
  press_each(tab, "up 1")
  wait(1900ms)
  expect tab.is_visible("Type a second figure for 10 to 19.")
  wait(200ms)
  expect tab.is_visible("What survives allows 0–10.")
}

// Types a number, and then stops to think.
fn type_number(tab: BrowserTab, number: Int, between_keys: Duration, repeats: Int) {
  for figure in "{number}".chars {
    wait(between_keys)
    hold(tab, "{figure}", repeats)
  }

  wait(3s)
}

test "each number means what was typed, whatever was typed a while before it" {
  set_time_limit(120s)
  (label, lowest, highest) = each(("Heron total, twenties", 0, 10), ("Heron total, ones", 5, 8))
  (between_keys, repeats) = (each(0ms, 1500ms), each(0, 1))
  tab = open_tab("/")
  tab.click(face(label))
  var carved = "worn"
  for earlier in [1, 5, 10, 11] {
    for later in 0..20 {
      for number in [earlier, later] {
        type_number(tab, number, between_keys, repeats)
        if lowest <= number <= highest {
          carved = "{number}"
          expect tab.count(css(".refusal")) == 0
        } else {
          expect tab.texts(css(".refusal")) is [reason] and reason.starts_with("{number} needs")
        }

        expect reading(tab, label) == carved
      }
    }
  }
}

test "a typed number that the stone rules out is refused" {
  tab = open_tab("/")
  press_each(tab, "1 5")
  expect tab.has_text(css(".refusal"), "15 needs") and reading(tab, "Heron total, ones") == "worn"
}

test "a refused number leaves the stone as it was, even where its first figure fits" {
  tab = open_tab("/")
  carve(tab, "Heron total, twenties", 5)
  press_each(tab, "1 5")
  expect tab.has_text(css(".refusal"), "15 needs") and reading(tab, "Heron total, twenties") == "5"
  tab.reload()
  expect reading(tab, "Heron total, twenties") == "5"
}

test "a refused number leaves Undo and Redo as they were" {
  tab = open_tab("/")
  press_each(tab, "up 5 7 control+z 1 5 control+shift+z")
  expect reading(tab, "Heron total, twenties") == "7"
  press_each(tab, "1 5 control+z control+z")
  expect reading(tab, "Heron total, twenties") == "worn" and tab.is_disabled("Undo")
}

test "a number of two figures is undone in one step" {
  tab = open_tab("/")
  press_each(tab, "up 5 1 0 control+z")
  expect reading(tab, "Heron total, twenties") == "5"
}

test "a 1 that restores the stone isn't taken back by another figure" {
  tab = open_tab("/")
  carve_all_but_the_last(tab)
  tab.click(face("Heron total, twenties"))
  tab.press("backspace")
  carve(tab, "Grand total, twenties", 2)
  tab.click(face("Heron total, twenties"))
  press_each(tab, "1 0")
  expect tab.is_visible("The stone speaks again")
}

test "r and c note the carries out of the selected place" {
  tab = open_tab("/")
  press_each(tab, "r r c")
  expect tab.is_visible("Carry into the twenties of the Heron row: 1")
  expect tab.is_visible("Carry into the twenties of the Totals column: 0")
}

test "keys leave a restored stone alone" {
  tab = open_tab("/")
  carve_all_but_the_last(tab)
  press_each(tab, "2 4 backspace r h shift+r shift+c")
  expect tab.is_visible("The stone speaks again")
}

test "the arrows in the row of grades change the grade, and not the selection" {
  tab = open_tab("/")
  tab.press_in(css("[role=tab][aria-selected=true]"), "right")
  expect tab.is_visible("Lintel 1") and tab.is_focused(css("[role=tab][aria-selected=true]"))
}

test "keys don't reach the stone while their list is open" {
  tab = open_tab("/")
  press_each(tab, "? 5")
  expect tab.is_visible("Erase the digit, or else its marks")
  tab.press("escape")
  expect reading(tab, "Heron total, ones") == "worn"
}

test "a pencilled number of two figures is one move, and leaves the mark for 1 as it was" {
  tab = open_tab("/")
  tab.click("Pencil")
  tab.click(face("Heron total, twenties"))
  press_each(tab, "1 0")
  expect marked(tab) == "10"
  tab.click("Undo")
  expect marked(tab) == "" and tab.is_disabled("Undo")
  tab.press("a")
  expect marked(tab) == "0 1 2 3 4 5 6 7 8 9 10"
  tab.press("0")
  expect marked(tab) == "1 2 3 4 5 6 7 8 9 10"
  press_each(tab, "1 0")
  expect marked(tab) == "1 2 3 4 5 6 7 8 9"
  tab.click(face("Jade total, twenties"))
  tab.click("Pencil 1")
  press_each(tab, "1 9")
  expect tab.has_text(css(".refusal"), "19 needs") and marked(tab) == "1"
}

test "1 and then 3 are two marks, and two moves, where the stone rules out 13" {
  tab = open_tab("/")
  press_each(tab, "up p 1 3")
  expect marked(tab) == "1 3" and tab.count(css(".refusal")) == 0
  tab.click("Undo")
  expect marked(tab) == "1"
  tab.click("Undo")
  expect marked(tab) == "" and tab.is_disabled("Undo")
  press_each(tab, "1 0")
  expect marked(tab) == "10"
  press_each(tab, "backspace 1 1 0")
  expect marked(tab) == "1 10"
}

test "a 1 and a figure are one number if it's allowed, if either isn't, or with the pencil off" {
  tab = open_tab("/?stone=lintel-1")
  tab.click(face("Turtle total, twenties"))
  press_each(tab, "p 1 3")
  expect marked(tab) == "13"
  tab.visit("/?stone=step-1")
  press_each(tab, "p 1 5")
  expect tab.has_text(css(".refusal"), "15 needs") and marked(tab) == ""
  press_each(tab, "p up 1 3")
  expect tab.has_text(css(".refusal"), "13 needs")
  expect reading(tab, "Heron total, twenties") == "worn"
}

test "where 13 is allowed too, 1 and 3 are marked the other way round, or with a pause" {
  tab = open_tab("/?stone=lintel-1")
  tab.click(face("Turtle total, twenties"))
  press_each(tab, "p 3 1")
  expect marked(tab) == "1 3"
  press_each(tab, "backspace 1")
  wait(2100ms)
  tab.press("3")
  expect marked(tab) == "1 3"
}

// A worn digit, and what the stone allows there.
data Sample { slug: Text, label: Text, allowed: List<Int> }

fn up_to(highest: Int) -> List<Int> { List.filled_by(highest + 1, digit => digit) }

const samples: List<Sample> = [
  Sample { slug: "lintel-1", label: "Heron total, ones", allowed: [1, 3] },
  Sample { slug: "lintel-1", label: "Turtle jade, ones", allowed: [10, 11, 12, 13] },
  Sample { slug: "lintel-1", label: "Turtle total, twenties", allowed: up_to(15) },
  Sample { slug: "step-1", label: "Heron total, ones", allowed: [5, 6, 7, 8] },
  Sample { slug: "step-1", label: "Heron total, twenties", allowed: up_to(10) },
]

fn Sample.open_with_pencil(self) -> BrowserTab {
  tab = open_tab("/?stone={@slug}")
  tab.click(face(@label))
  tab.press("p")
  tab
}

test "the pencil never refuses figures that are each allowed, however soon one follows a 1" {
  set_time_limit(120s)
  with_one = samples.filter(sample => sample.allowed.has(1))
  sample = with_one[each(0..with_one.size)]
  tab = sample.open_with_pencil()
  for figure in sample.allowed.filter(digit => digit <= 9) {
    press_each(tab, "backspace 1 {figure}")
    expect tab.count(css(".refusal")) == 0 and reading(tab, sample.label).starts_with("worn")
  }
}

// A plain model of the numbers that the pencil reads in a run of figures.
fn numbers_in(figures: [Int], allowed: [Int]) -> List<Int> {
  match figures {
    [] => []
    [1, next, ..] if not (allowed.has(1) and allowed.has(next) and not allowed.has(10 + next)) =>
      [10 + next] + numbers_in(figures[2..], allowed)
    [first, ..] => [first] + numbers_in(figures[1..], allowed)
  }
}

test "any run of pencilled figures agrees with a plain model, and so does undoing it" {
  set_time_limit(120s)
  sample = samples[each(0..samples.size)]
  allowed = sample.allowed

  // Each gap is short enough to join two figures, though two of the longer ones aren't.
  (gap, seed) = each((0ms, 1), (1500ms, 2))
  var rng = random.new(seed)
  figures = List.filled_by(40, _ => [1, 1, 1, 0, 3, rng.below(10)][rng.below(6)])
  tab = sample.open_with_pencil()
  for figure in figures {
    wait(gap)
    tab.press("{figure}")
  }

  var moves = numbers_in(figures, allowed).filter(number => allowed.has(number))
  loop {
    marks = allowed.filter(digit => moves.count(number => number == digit) % 2 == 1)
    expect marked(tab) == marks.map(mark => "{mark}").join(" ")
    expect reading(tab, sample.label).starts_with("worn")
    expect tab.is_disabled("Undo") == moves.is_empty()
    if moves.pop() is none { break }
    tab.click("Undo")
  }
}

test "switching the pencil ends a half-typed number" {
  tab = open_tab("/")
  press_each(tab, "up p 1 p 0")
  expect reading(tab, "Heron total, twenties") == "0"
  tab.press("backspace")
  expect marked(tab) == "1"
  press_each(tab, "1 p 0")
  expect reading(tab, "Heron total, twenties") == "1" and tab.has_text(css(".refusal"), "erase it")
}

test "a held H says where to look, and gives the answer only when it's pressed again" {
  tab = open_tab("/")
  hold(tab, "h", 4)
  expect tab.has_text(css(".advice"), "Look at the ones of the Heron row")
  expect tab.is_visible("Show me") and not tab.has_text(css(".advice"), "only 5 works")
  tab.press("h")
  expect tab.has_text(css(".advice"), "only 5 works")
}

test "a held R notes one carry, but a held arrow, Undo or Redo goes on" {
  tab = open_tab("/")
  hold(tab, "r", 2)
  expect carries(tab, "Heron row") == ["+0"]
  tab.click("Undo")
  expect carries(tab, "Heron row") == [""] and tab.is_disabled("Undo")
  press_each(tab, "5 6 7 8")
  hold(tab, "control+z", 2)
  expect reading(tab, "Heron total, ones") == "5"
  hold(tab, "control+shift+z", 1)
  expect reading(tab, "Heron total, ones") == "7"
  hold(tab, "down", 1)
  expect selected_name(tab) == "Grand total, ones"
}

test "any other key does the same when it's held as when it's pressed once" {
  set_time_limit(120s)
  (holding, pressing) = (open_tab("/"), open_tab("/", browser: "other"))
  (modifier, is_pencilling) = each(("", false), ("", true), ("shift+", false))
  if is_pencilling {
    for tab in [holding, pressing] { tab.press("p") }
  }

  keys = "1 0 2 3 4 5 backspace 6 7 8 9 a b c d e f g h i j k l m n o p q r s t u v w x y z ?"
  for key in keys.split(' ') {
    if modifier != "" and not "a" <= key <= "z" { continue }
    hold(holding, "{modifier}{key}", 1)
    pressing.press("{modifier}{key}")
    expect holding.screen() == pressing.screen()
  }
}

// A browser would press again at each repeat, but Stet's runtime stops that.
test "a held Enter presses a button once, and not whatever then has the focus" {
  set_time_limit(120s)
  (before, button) = each(
    ("", "Hint"),
    ("", "Carry into the twenties of the Heron row: not noted"),
    ("Pencil", "Pencil 5"),
    ("", "Next stone"),
    ("Carve 5", "Start over"),
    ("Carve 5", "Lesson"),
    ("New here? Take the lesson", "Next"),
  )

  (holding, pressing) = (open_tab("/"), open_tab("/", browser: "other"))
  for tab in [holding, pressing] {
    if before != "" { tab.click(before) }
    tab.focus(button)
  }

  hold(holding, "enter", 1)
  pressing.press("enter")
  expect holding.screen() == pressing.screen()
}

test "Shift+R and Shift+C add up only a line that has the button, and a mark isn't a digit" {
  tab = open_tab("/")
  tab.click(face("Turtle jade, ones"))
  press_each(tab, "p 9 h")
  (shown, stored) = (tab.screen(), saved_text(tab))
  press_each(tab, "shift+r shift+c")
  expect offered(tab) == [] and tab.screen() == shown
  expect saved_text(tab) == stored
  press_each(tab, "p 9")
  expect offered(tab) == ["Jade column"]
  press_each(tab, "shift+r shift+c")
  expect reading(tab, "Jade total, twenties") == "1" and carries(tab, "Jade column") == ["+1"]
  expect tab.is_visible("2 of 6 recarved") and carries(tab, "Turtle row") == [""]
  expect tab.is_focused(face("Turtle jade, ones"))
}

test "adding up carves while the pencil is on, and the marks stay under the carving" {
  tab = open_tab("/")
  tab.click(face("Heron total, ones"))
  press_each(tab, "p 6 7 shift+r")
  expect two_digits(tab, "Heron total") == "1 5" and tab.is_checked("Pencil")
  expect marked(tab) == "" and not offered(tab).has("Heron row")
  tab.press("backspace")
  expect marked(tab) == "6 7" and offered(tab) == ["Heron row"]
}

test "adding up ends a half-typed number, so the next figure can't take it back" {
  tab = open_tab("/")
  press_each(tab, "up 1 shift+r 0")
  expect two_digits(tab, "Heron total") == "0 5" and carries(tab, "Heron row") == ["+1"]
}

test "the list of keys has those for adding up" {
  tab = open_tab("/")
  press_each(tab, "? shift+r")
  expect tab.is_visible("Add up the row") and tab.is_visible("Add up the column")
  tab.press("escape")
  expect tab.is_visible("0 of 6 recarved")
}

test "a 1 that's ruled out is refused only once it can't be the start of a number that fits" {
  reason = "1 needs bare stone where a bar survives."
  tab = open_tab("/?stone=lintel-1")
  tab.click(face("Turtle jade, ones"))
  tab.press("1")
  expect tab.is_visible("Type a second figure for 10 to 19.") and tab.count(css(".clash")) == 0
  wait(2100ms)
  expect tab.texts(css(".refusal")) == [reason] and tab.count(css(".clash")) > 0
  expect reading(tab, "Turtle jade, ones") == "worn" and tab.is_disabled("Undo")
  press_each(tab, "1 2")
  expect reading(tab, "Turtle jade, ones") == "12"
  tab.click(face("Heron cacao, ones"))
  expect tab.is_visible("What survives allows 7 or 9.")
  tab.press("1")
  expect tab.texts(css(".refusal")) == [reason] and tab.count(css(".clash")) > 0
}

test "R and C do nothing where there's no carry to note" {
  tab = open_tab("/?stone=step-23")
  tab.click(face("Heron jade, ones"))
  expect carries(tab, "Heron row") == []
  expect_nothing_from(tab, "r")
  tab.visit("/?stone=step-1")
  tab.click(face("Heron total, twenties"))
  for key in ["r", "c"] { expect_nothing_from(tab, key) }
}

fn expect_nothing_from(tab: BrowserTab, key: Str) {
  (shown, stored) = (tab.screen(), saved_text(tab))
  tab.press(key)
  expect tab.screen() == shown and saved_text(tab) == stored
  expect tab.is_disabled("Undo")
}
