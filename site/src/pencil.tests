// The pencil on the page. How it reads a typed 1 is in pencil_typing.tests.
import test_tabs { css, open_blank_tab, open_tab, wait }
import ./forged_saves { forge_save, with_mark }
import ./playing {
  Screen, carve, carve_all_but_the_last, chisel_says, face, figures, hold, marked, numerals, pencil,
  press_each, reading, selected_name, ticks,
}

with test_tabs

// Making marks, and taking them off.

test "the pencil marks a candidate or takes its mark off, refuses the rest, and never carves" {
  tab = open_tab("/")
  tab.click(face("Heron total, ones"))
  press_each(tab, "p 5 7")
  expect marked(tab) == "5 7" and chisel_says(tab) == "What survives allows 5–8."
  expect tab.is_visible("0 of 6 recarved")
  tab.press("9")
  expect chisel_says(tab) == "9 needs a dot where bare stone survives." and marked(tab) == "5 7"
  tab.press("7")
  expect marked(tab) == "5" and tab.is_visible("0 of 6 recarved")
  tab.click("Undo")
  expect marked(tab) == "5 7"
  tab.reload()
  expect marked(tab) == "5 7" and not tab.is_checked("Pencil")
}

test "Pencil all marks every candidate in one move, but only while the pencil is on" {
  tab = open_tab("/")
  tab.press("a")
  expect tab.is_disabled("Pencil all") and marked(tab) == "" and tab.is_disabled("Undo")
  tab.click("Pencil")
  expect tab.is_checked("Pencil") and tab.count(css(".pencilling")) == 1
  tab.click("Pencil 6")
  for _ in 0..2 { tab.click("Pencil all") }
  expect marked(tab) == "5 6 7 8"
  tab.click("Undo")
  expect marked(tab) == "6"
}

test "marks wait under a carving, which takes no pencil, and are erased after it" {
  tab = open_tab("/")
  pencil(tab, "Heron total, ones", "6 7")
  tab.click("Carve 5")
  expect tab.is_visible("1 of 6 recarved") and marked(tab) == ""
  press_each(tab, "p {each("8", "6", "a")}")
  expect chisel_says(tab) == "To pencil this digit, erase it first."
  expect reading(tab, "Heron total, ones") == "5" and tab.count(css(".close-up .recarved")) == 1
  is_by_key = each(true, false)
  for left in ["6 7", ""] {
    if is_by_key { tab.press("backspace") } else { tab.click("Erase") }
    expect marked(tab) == left and tab.is_visible("0 of 6 recarved")
  }

  expect tab.is_disabled("Erase") and tab.texts(css(".current .open"))[0] == "5–8"
}

test "P does nothing on a restored stone, where the switch can't be seen" {
  tab = open_tab("/")
  carve_all_but_the_last(tab)
  press_each(tab, "2 p control+z")
  expect not tab.is_checked("Pencil")
}

test "a held P switches the pencil once, and a held Backspace spares the marks under a carving" {
  tab = open_tab("/")
  pencil(tab, "Heron total, ones", "6 7")
  tab.press("5")
  for key in ["p", "backspace"] { hold(tab, key, 1) }
  expect tab.is_checked("Pencil") and marked(tab) == "6 7"
}

test "the keys still work once the focus has been on the switch, or on Pencil all" {
  tab = open_tab("/")
  tab.press_in("Pencil", "space")
  press_each(tab, "up 3 p")
  expect marked(tab) == "3" and not tab.is_checked("Pencil")
  tab.press("p")
  tab.click("Pencil all")
  press_each(tab, "p 4")
  expect reading(tab, "Heron total, twenties") == "4"
}

test "the list of keys has the pencil's" {
  tab = open_tab("/")
  press_each(tab, "? p")
  expect tab.is_visible("Switch the pencil on or off")
  expect tab.is_visible("Pencil all, while the pencil is on")
  tab.press("escape")
  expect not tab.is_checked("Pencil")
}

// How marks are shown and heard.

test "a screen reader hears the chisel's marks, with the pencil on or off" {
  tab = open_tab("/")
  press_each(tab, "p 5 7")
  expect ["Pencil 5", "Pencil 6"].map(label => tab.attribute(label, "aria-pressed") else "")
    == ["true", "false"]
  expect tab.texts(css(".pencil [role=status]")) == ["The pencil is on. You've pencilled 5 or 7."]
  tab.press("p")
  expect tab.is_visible("Carve 6")
    and tab.attribute("Carve 7, pencilled", "aria-pressed") == "false"
  tab.click("Carve 7, pencilled")
  expect reading(tab, "Heron total, ones") == "7"
  expect tab.texts(css(".pencil [role=status]")) == ["The pencil is off."]
}

test "the stone shows up to three marks in figures, a pencil sign for more, and none if carved" {
  tab = open_tab("/")
  pencil(tab, "Heron total, twenties", "7 1 0 0")
  expect tab.texts(css(".slip")) == ["0,7,10"] and tab.count(css(".slip svg")) == 0
  expect reading(tab, "Heron total, twenties") == "worn, pencilled 0, 7 or 10"
  expect tab.count(css(".monument .scar")) == 6 and tab.count(css(".monument .recarved")) == 0
  pencil(tab, "Heron total, twenties", "8")
  expect tab.texts(css(".slip")) == [""] and tab.count(css(".slip svg")) == 1
  expect reading(tab, "Heron total, twenties") == "worn, pencilled 0, 7, 8 or 10"
  carve(tab, "Heron total, twenties", 1)
  expect tab.count(css(".slip")) == 0 and reading(tab, "Heron total, twenties") == "1"
  press_each(tab, "backspace p a")
  expect tab.count(css(".slip svg")) == 1
  expect reading(tab, "Heron total, twenties") == "worn, pencilled 0–10"
}

test "the widest marks stay within their face, and cover none of its patches" {
  set_time_limit(120s)
  name = "Heron plumes, twenties"
  tab = open_tab("/?stone=stela-1")
  pencil(tab, name, "1 0 1 6 1 8")
  expect tab.texts(css(".slip")) == ["10,16,18"]
  for (width, height) in [(320, 568), (568, 320), (390, 800), (1366, 768)] {
    tab.resize(width, height)
    (whole, slip) = (tab.bounding_box(face(name)), tab.bounding_box(css(".slip")))
    expect slip.x >= whole.x and slip.x + slip.width <= whole.x + whole.width and slip.y >= whole.y

    // The patches lie 7 of the drawing's 74 units in from its top and its bottom.
    drawing = tab.bounding_box(css(".slip + .glyph"))
    margin = drawing.height * 7.0 / 74.0
    expect slip.y + slip.height <= drawing.y + margin
    expect drawing.y + drawing.height - margin <= whole.y + whole.height
  }
}

test "the notebook shows a digit's marks in place of the stone's list, however many they are" {
  tab = open_tab("/")
  pencil(tab, "Heron total, ones", "5 7")
  expect figures(tab, "Heron row") == ["·", "·", "0–10", "14", "11", "5, 7"]
  expect tab.texts(css(".figure.pencilled")) == ["5, 7", "5, 7"]
  expect tab.count("Go to Heron total, ones: pencilled 5 or 7") == 2
  pencil(tab, "Heron total, twenties", "a 0")
  expect figures(tab, "Heron row")[2] == "1–10"
  pencil(tab, "Heron total, twenties", "3 6 9")
  expect figures(tab, "Heron row")[2] == "1, 2, 4, 5, 7, 8, 10"
  carve(tab, "Heron total, ones", 6)
  tab.click(face("Heron total, twenties"))
  tab.click("Erase")
  expect figures(tab, "Heron row") == ["·", "·", "0–10", "14", "11", "6"]
  expect tab.count(css(".figure.pencilled")) == 0
}

test "one mark on the last digit brings no tick or cross, and doesn't count" {
  tab = open_tab("/")
  carve_all_but_the_last(tab)
  before = tab.count(css(".tick"))
  pencil(tab, "Grand total, twenties", each("2", "4"))
  expect tab.is_visible("5 of 6 recarved") and tab.count(css(".tick")) == before
  expect ticks(tab, "Totals row") == (0, 0) and ticks(tab, "Totals column") == (0, 0)
  expect tab.count(css(".monument [aria-label^='The Totals']")) == 0
  expect numerals(tab, "Totals row") == ["26", "20", "?"]
}

test "the pencil's switch and Pencil all are in view with the carvings, on any phone" {
  set_time_limit(120s)
  tab = open_blank_tab()
  if each(false, true) { tab.add_touch_screen() }
  for (width, height) in [(320, 568), (390, 800), (568, 320), (667, 375), (932, 430)] {
    screen = Screen { width, height }
    tab.resize(width, height)
    tab.visit("/?stone=stela-1")

    // The longest name and a refusal make the chisel as tall as it gets.
    tab.click(face("Plumes total, four-hundreds"))
    press_each(tab, "p a 1 9")
    tab.scroll_by(css(".chisel"), 0.0, -2000.0)
    parts = css(".pencil label, .pencil button, .candidate")
    expect tab.count(parts) == 22 and tab.count(css(".refusal")) == 1 and screen.shows(tab, parts)
    expect not tab.overflows_horizontally(css(".chisel"))
    expect not tab.overflows_horizontally(css("html"))
  }
}

// Marks in the saved game.

test "each stone keeps its own marks, and opens with the pencil off" {
  tab = open_tab("/")
  press_each(tab, "p 5")
  tab.click("Next stone")
  expect not tab.is_checked("Pencil") and tab.count(css(".slip")) == 0
  tab.press("p")
  expect tab.is_checked("Pencil")
  tab.back()
  expect not tab.is_checked("Pencil") and marked(tab) == "5"
}

test "two tabs share their marks, which Start over asks about and clears, and Undo brings back" {
  (one, other) = (open_tab("/"), open_tab("/"))
  names = ["Heron total, ones", "Turtle jade, ones"]
  both: List<Text> = ["worn, pencilled 5", "worn, pencilled 9"]
  pencil(one, names[0], "5")
  wait(1s)
  pencil(other, names[1], "9")
  wait(1s)
  expect names.map(name => reading(one, name)) == both and one.is_disabled("Undo")
  expect names.map(name => reading(other, name)) == both
  one.click("Start over")
  expect one.has_text(css("dialog"), "pencil marks")
  one.click("Clear the stone")
  wait(1s)
  expect one.count(css(".slip")) == 0 and other.count(css(".slip")) == 0
  one.click("Undo")
  wait(1s)
  expect names.map(name => reading(one, name)) == both
  expect names.map(name => reading(other, name)) == both
}

test "a tab that missed another's marks doesn't save over them" {
  tab = open_tab("/")
  press_each(tab, "p 5 h")
  forge_save(tab, [("step-1", with_mark("Turtle jade, ones", 9))], is_heard: false)
  if each(true, false) {
    tab.click(each("Pencil 6", "Pencil all", "Erase", "Undo", "Write it in"))
  } else {
    press_each(tab, each("7", "a", "p 7", "r", "backspace"))
  }

  tab.reload()
  expect reading(tab, "Turtle jade, ones") == "worn, pencilled 9"
}

// What the hints make of marks.

test "wrong marks under a right carving are no mistake" {
  tab = open_tab("/")
  pencil(tab, "Heron total, ones", "6 7")
  tab.click("Carve 5")
  tab.click("Hint")
  expect tab.is_visible("Show me") and tab.count(css(".slip, .marked, .pencilled")) == 0
}

test "after a wrong digit, a hint points out wrong marks, and doesn't say what they lack" {
  tab = open_tab("/")
  pencil(tab, "Heron total, ones", "6 7")
  carve(tab, "Turtle jade, ones", 7)
  tab.click("Hint")
  expect tab.has_text(css(".advice"), "Look again at the ones digit of Turtle jade.")
  tab.click("Rub it out")
  tab.click("Hint")
  expect tab.texts(css(".advice p"))
    == ["Look again at your pencil marks on the ones digit of Heron total. It's none of those."]
  expect selected_name(tab) == "Heron total, ones"
  tab.click("Rub it out")
  expect reading(tab, "Heron total, ones") == "worn"
  tab.click("Undo")
  expect reading(tab, "Heron total, ones") == "worn, pencilled 6 or 7"
}

test "rubbing out a wrong digit leaves the marks that were under it" {
  tab = open_tab("/")
  pencil(tab, "Heron total, ones", "5 7")
  press_each(tab, "6 h")
  tab.click("Rub it out")
  expect reading(tab, "Heron total, ones") == "worn, pencilled 5 or 7"
}

test "a hint offers to carve a lone mark, even while the pencil is on" {
  tab = open_tab("/")
  carve_all_but_the_last(tab)
  press_each(tab, "p 2")
  tab.click("Hint")
  expect tab.texts(css(".advice p"))
    == ["Your pencilled 2 is the only one left for the twenties digit of Grand total."]
  expect tab.is_visible("5 of 6 recarved") and tab.is_checked("Pencil")
  tab.click("Write it in")
  expect reading(tab, "Grand total, twenties") == "2" and tab.is_visible("The stone speaks again")
}

test "a hint's working says that the pencil narrowed a digit, and not the stone" {
  tab = open_tab("/")
  press_each(tab, "p 5 6 h")
  expect tab.has_text(css(".advice"), "Look at the ones of the Heron row.")
  tab.click("Show me")
  expect tab.texts(css(".advice p"))
    == ["14 + 11 → write ?, carry (0 or 1)", "Of the 5 or 6 that you've pencilled, only 5 works."]
  tab.click("Write it in")
  expect reading(tab, "Heron total, ones") == "5"
}

test "a hint's working shows another digit's marks in place of the stone's list" {
  tab = open_tab("/?stone=lintel-206")
  press_each(tab, "h h")
  expect tab.texts(css(".working")) == ["11 + ? → write (5–8), carry (0 or 1)"]
  pencil(tab, "Grand total, ones", "5 6")
  press_each(tab, "h h")
  expect tab.texts(css(".working")) == ["11 + ? → write (5 or 6), carry (0 or 1)"]
  expect tab.has_text(css(".advice"), "only 14 works with your pencil marks.")
  tab.click("Write it in")
  expect reading(tab, "Turtle total, ones") == "14"
}
