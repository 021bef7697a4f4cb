// Adding up a line on the page.
import test_tabs { BrowserTab, css, open_blank_tab, open_tab, wait }
import ./forged_saves { forge_save, saved_text, with_carving }
import ./grid { totals }
import ./names
import ./playing {
  Screen, add_it_up, carries, carve, carve_all_but_the_last, expect_no_change, face, marked,
  press_each, reading, seal, selected_name,
}
import ./setter

with test_tabs

// The lines in the notebook that have an "Add it up" button.
fn offered(tab: BrowserTab) -> List<Text> {
  tab.texts(css(".addition h2")).filter(line => tab.is_visible("Add it up: {line}"))
}

// A total's digits, from the twenties down.
fn two_digits(tab: BrowserTab, total: Str) -> Text {
  "{reading(tab, "{total}, twenties")} {reading(tab, "{total}, ones")}"
}

fn misfits(tab: BrowserTab) -> List<Text> {
  tab.texts(css(".misfit[role=status]")).filter(text => not text.is_empty())
}

// What adding up carves and notes.

test "adding up a row is one move, which is saved, and leaves the selection where it is" {
  tab = open_tab("/")
  tab.click(face("Heron total, ones"))
  expect offered(tab) == ["Heron row"] and tab.texts(css(".heading button")) == ["Add it up"]
  add_it_up(tab, "Heron row")
  expect two_digits(tab, "Heron total") == "1 5" and carries(tab, "Heron row") == ["+1"]
  expect tab.is_visible("2 of 6 recarved") and seal(tab, "Heron row") == "The Heron row adds up"
  expect offered(tab) == ["Totals column"] and selected_name(tab) == "Heron total, ones"
  tab.click("Undo")
  expect tab.is_visible("0 of 6 recarved") and carries(tab, "Heron row") == [""]
  expect tab.is_disabled("Undo")
  tab.click("Redo")
  tab.reload()
  tab.click(face("Heron total, ones"))
  expect two_digits(tab, "Heron total") == "1 5" and carries(tab, "Heron row") == ["+1"]
}

test "adding up replaces a wrong total and carry, and one Undo puts them back" {
  tab = open_tab("/")
  carve(tab, "Heron total, twenties", 3)
  carve(tab, "Heron total, ones", 8)
  tab.click("Carry into the twenties of the Heron row: not noted")
  expect seal(tab, "Heron row") == "The Heron row doesn't add up"
  add_it_up(tab, "Heron row")
  expect two_digits(tab, "Heron total") == "1 5" and carries(tab, "Heron row") == ["+1"]
  tab.click("Undo")
  expect two_digits(tab, "Heron total") == "3 8" and carries(tab, "Heron row") == ["+0"]
}

test "adding up goes by what's carved, and not by the answer" {
  tab = open_tab("/")
  carve(tab, "Heron total, twenties", 1)
  carve(tab, "Heron total, ones", 6)
  add_it_up(tab, "Totals column")
  expect two_digits(tab, "Grand total") == "2 7" and carries(tab, "Totals column") == ["+0"]
  expect seal(tab, "Totals column") == "The Totals column adds up"
  expect seal(tab, "Heron row") == "The Heron row doesn't add up"
  expect tab.is_visible("4 of 6 recarved")
}

test "adding up either line of the grand total restores the stone" {
  tab = open_tab("/")
  add_it_up(tab, "Heron row")
  carve(tab, "Turtle jade, ones", 9)
  add_it_up(tab, "Jade column")
  tab.click(face("Grand total, ones"))
  expect offered(tab) == ["Totals row", "Totals column"]
  add_it_up(tab, each("Totals row", "Totals column"))
  expect two_digits(tab, "Grand total") == "2 6" and tab.is_visible("The stone speaks again")
  expect tab.is_visible("gentle · 1 done")
  tab.press("control+z")
  expect two_digits(tab, "Grand total") == "worn worn"
}

test "adding up three numerals can carry two" {
  tab = open_tab("/?stone=lintel-18")
  tab.click(face("Turtle total, ones"))
  add_it_up(tab, "Turtle row")
  expect two_digits(tab, "Turtle total") == "2 2" and carries(tab, "Turtle row") == ["+2"]
  expect tab.is_visible("2 of 13 recarved")
}

test "adding up a tall total notes both carries, and leaves its surviving digit" {
  tab = open_tab("/?stone=altar-12")
  carve(tab, "Heron jade, ones", 17)
  add_it_up(tab, "Heron row")
  expect reading(tab, "Heron total, four-hundreds") == "2"
    and two_digits(tab, "Heron total") == "7 4"
  expect carries(tab, "Heron row") == ["+2", "+1"] and tab.is_visible("3 of 21 recarved")
}

test "a sum that's shorter than its total is carved with a leading 0" {
  tab = open_tab("/?stone=step-38")
  carve(tab, "Cacao total, ones", 10)
  carve(tab, "Jade total, twenties", 0)
  carve(tab, "Jade total, ones", 0)
  tab.click(face("Grand total, twenties"))
  add_it_up(tab, "Totals row")
  expect two_digits(tab, "Grand total") == "0 10" and carries(tab, "Totals row") == ["+0"]
  expect seal(tab, "Totals row") == "The Totals row adds up"
  expect misfits(tab) == [] and tab.is_visible("4 of 6 recarved")
}

test "once its entries are carved, a Stela is restored by adding up alone" {
  tab = open_tab("/?stone=stela-1")
  puzzle = setter.set(:stela, 1)
  for spot in puzzle.stone.worn_spots() {
    if spot.row != totals and spot.column != totals {
      carve(tab, names.spot(spot), puzzle.original.digit(spot))
    }
  }

  for name in ["Heron jade, ones", "Turtle cacao, ones", "Rabbit plumes, ones"] {
    tab.click(face(name))
    press_each(tab, "shift+r shift+c")
  }

  tab.click(face("Grand total, four-hundreds"))
  expect tab.is_visible("24 of 25 recarved")
  add_it_up(tab, "Totals row")
  expect tab.is_visible("The stone speaks again")
}

test "adding up carves while the pencil is on, and the marks stay under the carving" {
  tab = open_tab("/")
  tab.click(face("Heron total, ones"))
  press_each(tab, "p 6 7 shift+r")
  expect two_digits(tab, "Heron total") == "1 5" and tab.is_checked("Pencil")
  expect marked(tab) == "" and not offered(tab).has("Heron row")
  tab.press("backspace")
  expect marked(tab) == "6 7" and offered(tab) == ["Heron row"]
}

// Sums that don't fit the stone.

test "a sum that the stone rules out is refused whole, and the notebook says why" {
  // 45 + 21 = 66, which is written 3, 6. The 6 would fit, but the twenties are 2 or 4.
  tab = open_tab("/")
  press_each(tab, "up 2 down 5 c c 6 control+z")
  stored = saved_text(tab)
  expect misfits(tab) == []
  if each(true, false) { add_it_up(tab, "Totals column") } else { tab.press("shift+c") }
  expect misfits(tab) == [
    "The Totals column comes to 66, which needs 3 in the twenties. The stone rules that out, so nothing was carved.",
  ]

  expect two_digits(tab, "Grand total") == "worn worn" and carries(tab, "Totals column") == ["+1"]
  expect saved_text(tab) == stored and not tab.is_disabled("Redo")

  // It stays while the player looks for the slip, and goes with the next move.
  tab.press("up")
  expect misfits(tab).size == 1
  tab.press("4")
  expect misfits(tab) == []
}

test "a sum that's too tall for its total is refused, and isn't cut down to fit" {
  // The Heron row is 10 + 9 = 19, and its total has no twenties. 10 + 15 = 25 would leave a 5.
  tab = open_tab("/?stone=step-23")
  carve(tab, "Heron jade, ones", 15)
  add_it_up(tab, "Heron row")
  expect misfits(tab)
    == ["The Heron row comes to 25, which is too tall for its total. Nothing was carved."]
  expect reading(tab, "Heron total, ones") == "worn"
  tab.click("Next stone")
  expect misfits(tab) == []
}

test "a sum that differs from a surviving digit is carved, and the notebook says why it's crossed" {
  tab = open_tab("/?stone=altar-12")
  carve(tab, "Heron jade, ones", 19)
  add_it_up(tab, "Heron row")
  expect two_digits(tab, "Heron total") == "7 4" and tab.is_visible("3 of 21 recarved")
  expect seal(tab, "Heron row") == "The Heron row doesn't add up"
  expect misfits(tab)
    == ["The Heron row comes to 946, which needs 6 in the ones, where another digit survives."]

  // A second press changes nothing, so it isn't another move.
  add_it_up(tab, "Heron row")
  tab.click("Undo")
  expect tab.is_visible("1 of 21 recarved") and misfits(tab) == []
}

// The keys and the focus.

test "Shift+R and Shift+C add up only a line that has the button, and a mark isn't a digit" {
  tab = open_tab("/")
  tab.click(face("Turtle jade, ones"))
  press_each(tab, "p 9 h")
  expect_no_change(tab, () => press_each(tab, "shift+r shift+c"))
  expect offered(tab) == []
  press_each(tab, "p 9")
  expect offered(tab) == ["Jade column"]
  press_each(tab, "shift+r shift+c")
  expect reading(tab, "Jade total, twenties") == "1" and carries(tab, "Jade column") == ["+1"]
  expect tab.is_visible("2 of 6 recarved") and carries(tab, "Turtle row") == [""]
  expect tab.is_focused(face("Turtle jade, ones"))
}

test "the list of keys has those for adding up" {
  tab = open_tab("/")
  press_each(tab, "? shift+r")
  expect tab.is_visible("Add up the row") and tab.is_visible("Add up the column")
  tab.press("escape")
  expect tab.is_visible("0 of 6 recarved")
}

test "adding up ends a half-typed number, so the next figure can't take it back" {
  tab = open_tab("/")
  press_each(tab, "up 1 shift+r 0")
  expect two_digits(tab, "Heron total") == "0 5" and carries(tab, "Heron row") == ["+1"]
}

test "a refused sum ends a half-typed number" {
  // 28 + 21 = 49, and the grand total can't end in 9.
  tab = open_tab("/")
  press_each(tab, "8 up 1 shift+c")
  expect misfits(tab).size == 1
  tab.press("0")
  expect two_digits(tab, "Heron total") == "0 8"
}

test "the focus stays on a sum when its button goes, and the keys go on working" {
  tab = open_tab("/")
  if each(true, false) {
    add_it_up(tab, "Heron row")
  } else {
    tab.press_in("Add it up: Heron row", each("enter", "space"))
  }

  expect tab.is_focused(css(".addition[aria-label='Heron row']"))
  tab.press("7")
  expect two_digits(tab, "Heron total") == "1 7"
}

// Other tabs.

test "a tab that missed another's work adds up the numerals as they were saved" {
  tab = open_tab("/")
  carve(tab, "Turtle jade, ones", 9)

  // The other tab has erased that digit, so there's nothing to add.
  forge_save(tab, [("step-1", with_carving("Heron total, ones", 6))], is_heard: false)
  add_it_up(tab, "Jade column")
  tab.reload()
  expect reading(tab, "Jade total, twenties") == "worn" and reading(tab, "Heron total, ones") == "6"
}

test "two tabs each add up a line, and keep the other's" {
  (one, other) = (open_tab("/"), open_tab("/"))
  carve(other, "Turtle jade, ones", 9)
  add_it_up(one, "Heron row")
  add_it_up(other, "Jade column")
  wait(1s)
  expect one.is_visible("4 of 6 recarved") and other.is_visible("4 of 6 recarved")
}

// Phones.

test "Add it up fits beside its heading on any phone, and so does a refusal" {
  set_time_limit(120s)
  (width, height) = each((320, 568), (390, 800), (568, 320), (932, 430))
  tab = open_blank_tab()
  tab.add_touch_screen()
  tab.resize(width, height)
  tab.visit("/?stone=stela-1")

  // This has the longest heading. 209 + 46 + 100 = 355, but the total can't be under 400.
  carve(tab, "Heron plumes, twenties", 10)
  carve(tab, "Rabbit plumes, twenties", 5)
  carve(tab, "Rabbit plumes, ones", 0)
  add_it_up(tab, "Plumes column")
  button = tab.bounding_box("Add it up: Plumes column")
  expect Screen { width, height }.shows(tab, "Add it up: Plumes column") and button.height >= 24.0
  others = tab.bounding_boxes(css(".addition h2, .misfit, .figures, .chisel"))
  expect not others.any(box => box.overlaps(button))
  expect tab.has_text(css(".notebook"), "nothing was carved")
  expect not tab.overflows_horizontally(css(".notebook"))
  expect not tab.overflows_horizontally(css("html"))
}

test "a stone that's restored from the notebook shows its ending on a phone" {
  set_time_limit(120s)
  screen = each(Screen { width: 320, height: 568 }, Screen { width: 667, height: 375 })
  tab = open_tab("/")
  tab.resize(screen.width, screen.height)
  carve_all_but_the_last(tab)
  add_it_up(tab, "Totals column")
  expect screen.shows(tab, css(".inscription h2"))
}
