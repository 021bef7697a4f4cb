import random
import test_tabs { BrowserTab, css, open_tab }
import ./names
import ./playing {
  carries, carve_all_but_the_last, expect_no_change, face, hold, press_each, reading, selected_name,
}
import ./setter

with test_tabs

fn expect_moves(tab: BrowserTab, moves: [(Str, Str)]) {
  for (key, reached) in moves {
    tab.press(key)
    expect selected_name(tab) == reached and tab.is_focused(face(reached))
  }
}

test "the arrows move among the worn digits, and stop at the edge" {
  expect_moves(open_tab("/"), [
    ("up", "Heron total, twenties"),
    ("up", "Heron total, twenties"),
    ("down", "Heron total, ones"),
    ("down", "Grand total, twenties"),
    ("left", "Jade total, twenties"),
    ("up", "Turtle jade, ones"),
  ])
}

test "Left and Right don't jump a column that has a worn digit" {
  tab = open_tab("/?stone=step-439")
  expect selected_name(tab) == "Heron cacao, ones"
  expect_moves(tab, [
    ("right", "Turtle jade, ones"),
    ("right", "Heron total, ones"),
    ("right", "Heron total, ones"),
    ("left", "Turtle jade, ones"),
  ])

  tab.visit("/?stone=step-392")
  expect selected_name(tab) == "Heron cacao, ones"
  expect_moves(tab, [("right", "Turtle jade, ones"), ("down", "Jade total, twenties")])
}

const focused_digit = ".monument .worn:focus"

test "Tab leaves the stone, and goes on to the chisel for the same digit" {
  tab = open_tab("/")
  tab.click(face("Heron total, ones"))
  tab.press("tab")
  expect tab.count(css(focused_digit)) == 0 and selected_name(tab) == "Heron total, ones"
  tab.press("shift+tab")
  expect tab.is_focused(face("Heron total, ones"))
  for _ in 0..20 {
    if not tab.is_focused("Carve 5") { tab.press("tab") }
  }

  tab.press("enter")
  expect reading(tab, "Heron total, ones") == "5" and tab.is_visible("1 of 6 recarved")
}

test "the focus follows a hint from one digit to another" {
  tab = open_tab("/")
  tab.click(face(each("Heron total, ones", "Turtle jade, ones", "Grand total, twenties")))
  tab.press("h")
  expect selected_name(tab) == "Heron total, ones"
  expect tab.is_focused(face("Heron total, ones"))
}

test "a hint leaves the focus alone if it's off the stone" {
  tab = open_tab("/")
  tab.click(face("Grand total, twenties"))
  tab.press_in("Hint", "enter")
  expect selected_name(tab) == "Heron total, ones" and tab.is_focused("Show me")
}

test "the stone is one Tab stop, at the selected digit" {
  tab = open_tab("/?stone=lintel-{each(1, 2)}")
  tab.press(each("down", "right"))
  selected = face(selected_name(tab))
  tab.press_in(css("[role=tab][aria-selected=true]"), "tab")
  expect tab.is_focused(selected)
  tab.press("tab")
  expect tab.count(css("nav :focus")) == 1
}

test "however the focus and the selection move, a key changes only the digit that has the focus" {
  set_time_limit(120s)
  keys = "tab tab shift+tab shift+tab left right up down h h 1 5 7 9 backspace r".split(' ').list()
  worn = setter.set(:lintel, 1).stone.worn_spots().map(spot => names.spot(spot))
  tab = open_tab("/?stone=lintel-1")
  var rng = random.new(each(1..=3))
  for _ in 0..60 {
    // In the row of grades, an arrow would go to another stone.
    if tab.count(css("[role=tab]:focus")) > 0 { tab.press("tab") }

    // A screen reader, or a press that slides off a digit, gives it the focus with no click.
    if rng.below(4) == 0 { tab.focus(face(worn[rng.below(worn.size)])) }
    selected = selected_name(tab)
    expect tab.count(css(focused_digit)) == 0 or tab.is_focused(face(selected))

    others = worn.filter(name => name != selected)
    before = others.map(name => reading(tab, name))
    key = keys[rng.below(keys.size)]
    tab.press(key)
    expect others.map(name => reading(tab, name)) == before
    if key.ends_with("tab") { expect selected_name(tab) == selected }
  }
}

test "r and c note the carries out of the selected place" {
  tab = open_tab("/")
  press_each(tab, "r r c")
  expect tab.is_visible("Carry into the twenties of the Heron row: 1")
  expect tab.is_visible("Carry into the twenties of the Totals column: 0")
}

test "R and C do nothing where there's no carry to note" {
  tab = open_tab("/?stone=step-23")
  tab.click(face("Heron jade, ones"))
  expect carries(tab, "Heron row") == []
  expect_no_change(tab, () => tab.press("r"))
  expect tab.is_disabled("Undo")
  tab.visit("/?stone=step-1")
  tab.click(face("Heron total, twenties"))
  for key in ["r", "c"] { expect_no_change(tab, () => tab.press(key)) }
  expect tab.is_disabled("Undo")
}

test "keys leave a restored stone alone" {
  tab = open_tab("/")
  carve_all_but_the_last(tab)
  press_each(tab, "2 4 backspace r h shift+r shift+c")
  expect tab.is_visible("The stone speaks again")
}

test "the arrows in the row of grades change the grade, and not the selection" {
  tab = open_tab("/")
  tab.press_in(css("[role=tab][aria-selected=true]"), "right")
  expect tab.is_visible("Lintel 1") and tab.is_focused(css("[role=tab][aria-selected=true]"))
}

test "keys don't reach the stone while their list is open" {
  tab = open_tab("/")
  press_each(tab, "? 5")
  expect tab.is_visible("Erase the digit, or else its marks")
  tab.press("escape")
  expect reading(tab, "Heron total, ones") == "worn"
}

test "a held H says where to look, and gives the answer only when it's pressed again" {
  tab = open_tab("/")
  hold(tab, "h", 4)
  expect tab.has_text(css(".advice"), "Look at the ones of the Heron row")
  expect tab.is_visible("Show me") and not tab.has_text(css(".advice"), "only 5 works")
  tab.press("h")
  expect tab.has_text(css(".advice"), "only 5 works")
}

test "a held R notes one carry, but a held arrow, Undo or Redo goes on" {
  tab = open_tab("/")
  hold(tab, "r", 2)
  expect carries(tab, "Heron row") == ["+0"]
  tab.click("Undo")
  expect carries(tab, "Heron row") == [""] and tab.is_disabled("Undo")
  press_each(tab, "5 6 7 8")
  hold(tab, "control+z", 2)
  expect reading(tab, "Heron total, ones") == "5"
  hold(tab, "control+shift+z", 1)
  expect reading(tab, "Heron total, ones") == "7"
  hold(tab, "down", 1)
  expect selected_name(tab) == "Grand total, ones"
}

test "any other key does the same when it's held as when it's pressed once" {
  set_time_limit(120s)
  (holding, pressing) = (open_tab("/"), open_tab("/", browser: "other"))
  (modifier, is_pencilling) = each(("", false), ("", true), ("shift+", false))
  if is_pencilling {
    for tab in [holding, pressing] { tab.press("p") }
  }

  keys = "1 0 2 3 4 5 backspace 6 7 8 9 a b c d e f g h i j k l m n o p q r s t u v w x y z ?"
  for key in keys.split(' ') {
    if modifier != "" and not "a" <= key <= "z" { continue }
    hold(holding, "{modifier}{key}", 1)
    pressing.press("{modifier}{key}")
    expect holding.screen() == pressing.screen()
  }
}

// A browser would press again at each repeat, but Stet's runtime stops that.
test "a held Enter presses a button once, and not whatever then has the focus" {
  set_time_limit(120s)
  (before, button) = each(
    ("", "Hint"),
    ("", "Carry into the twenties of the Heron row: not noted"),
    ("Pencil", "Pencil 5"),
    ("", "Next stone"),
    ("Carve 5", "Start over"),
    ("Carve 5", "Lesson"),
    ("New here? Take the lesson", "Next"),
  )

  (holding, pressing) = (open_tab("/"), open_tab("/", browser: "other"))
  for tab in [holding, pressing] {
    if before != "" { tab.click(before) }
    tab.focus(button)
  }

  hold(holding, "enter", 1)
  pressing.press("enter")
  expect holding.screen() == pressing.screen()
}
