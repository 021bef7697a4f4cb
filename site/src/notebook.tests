import test_tabs { BrowserTab, css, open_tab }
import ./playing {
  add_it_up, carries, carve, face, figures, numerals, offered, press_each, reading, selected_name,
  ticks, two_digits,
}
import ./saves { saved_text }
import ./setter

with test_tabs

const heron_carry = "[aria-label^='Carry into the twenties of the Heron row']"

test "the notebook shows the selected digit's row and column, top place first" {
  tab = open_tab("/")
  expect figures(tab, "Heron row") == ["·", "·", "0–10", "14", "11", "5–8"]
  expect figures(tab, "Totals column") == ["0–10", "1", "2, 4", "5–8", "1", "5–8"]
  tab.click(face("Turtle jade, ones"))
  expect tab.texts(css(".addition h2")) == ["Turtle row", "Jade column"]
  expect figures(tab, "Jade column") == ["·", "·", "0–8", "11", "7, 9", "0"]
  tab.click("Go to Jade total, twenties: 0–8")
  expect selected_name(tab) == "Jade total, twenties"
}

test "whole numerals are worked out once their digits are in" {
  tab = open_tab("/")
  carve(tab, "Heron total, ones", 7)
  expect numerals(tab, "Heron row") == ["14", "11", "?"]
  carve(tab, "Heron total, twenties", 3)
  expect numerals(tab, "Heron row") == ["14", "11", "67"]
}

test "a carry steps through the values that it could have, and is checked against the digits" {
  tab = open_tab("/")
  carve(tab, "Heron total, ones", 5)
  expect ticks(tab, "Heron row") == (0, 0)
  tab.click(css(heron_carry))
  expect tab.texts(css(heron_carry)) == ["+0"] and ticks(tab, "Heron row") == (0, 1)
  tab.click(css(heron_carry))
  expect tab.texts(css(heron_carry)) == ["+1"] and ticks(tab, "Heron row") == (1, 0)
  tab.click(css(heron_carry))
  expect tab.is_visible("Carry into the twenties of the Heron row: not noted")
}

test "the stone marks each finished line as exact or wrong" {
  tab = open_tab("/")
  seal = css(".monument [aria-label^='The Turtle row']")
  expect tab.count(seal) == 0
  carve(tab, "Turtle jade, ones", 7)
  expect tab.attribute(seal, "aria-label") == "The Turtle row doesn't add up"
  tab.click("Carve 9")
  expect tab.attribute(seal, "aria-label") == "The Turtle row adds up"
}

test "three numerals can carry two, and a tall total is read in four-hundreds" {
  // The ones of the Heron row come to 19 + 11 + 14 = 44, and the row to 179 + 191 + 294 = 664.
  tab = open_tab("/?stone=altar-1")
  carve(tab, "Heron jade, ones", 11)
  carve(tab, "Heron total, ones", 4)
  for _ in 0..3 { tab.click(css(heron_carry)) }
  expect tab.texts(css(heron_carry)) == ["+2"] and ticks(tab, "Heron row") == (1, 0)

  carve(tab, "Heron jade, twenties", 9)
  carve(tab, "Heron plumes, twenties", 14)
  carve(tab, "Heron total, twenties", 13)
  carve(tab, "Heron total, four-hundreds", 1)
  expect numerals(tab, "Heron row") == ["179", "191", "294", "664"]
  expect tab.count(css(".monument [aria-label='The Heron row adds up']")) == 1
}

fn seal(tab: BrowserTab, line: Str) -> Text? {
  tab.attribute(css(".monument [aria-label^='The {line}']"), "aria-label")
}

test "adding up a row is one move, which is saved, and leaves the selection where it is" {
  tab = open_tab("/")
  tab.click(face("Heron total, ones"))
  expect offered(tab) == ["Heron row"] and tab.texts(css(".heading button")) == ["Add it up"]
  add_it_up(tab, "Heron row")
  expect two_digits(tab, "Heron total") == "1 5" and carries(tab, "Heron row") == ["+1"]
  expect tab.is_visible("2 of 6 recarved") and seal(tab, "Heron row") == "The Heron row adds up"
  expect offered(tab) == ["Totals column"] and selected_name(tab) == "Heron total, ones"
  tab.click("Undo")
  expect tab.is_visible("0 of 6 recarved") and carries(tab, "Heron row") == [""]
  expect tab.is_disabled("Undo")
  tab.click("Redo")
  tab.reload()
  tab.click(face("Heron total, ones"))
  expect two_digits(tab, "Heron total") == "1 5" and carries(tab, "Heron row") == ["+1"]
}

test "the focus stays on a sum when its button goes, and the keys go on working" {
  tab = open_tab("/")
  if each(true, false) {
    add_it_up(tab, "Heron row")
  } else {
    tab.press_in("Add it up: Heron row", each("enter", "space"))
  }

  expect tab.is_focused(css(".addition[aria-label='Heron row']"))
  tab.press("7")
  expect two_digits(tab, "Heron total") == "1 7"
}

test "adding up replaces a wrong total and carry, and one Undo puts them back" {
  tab = open_tab("/")
  carve(tab, "Heron total, twenties", 3)
  carve(tab, "Heron total, ones", 8)
  tab.click(css(heron_carry))
  expect seal(tab, "Heron row") == "The Heron row doesn't add up"
  add_it_up(tab, "Heron row")
  expect two_digits(tab, "Heron total") == "1 5" and carries(tab, "Heron row") == ["+1"]
  tab.click("Undo")
  expect two_digits(tab, "Heron total") == "3 8" and carries(tab, "Heron row") == ["+0"]
}

test "adding up goes by what's carved, and not by the answer" {
  tab = open_tab("/")
  carve(tab, "Heron total, twenties", 1)
  carve(tab, "Heron total, ones", 6)
  add_it_up(tab, "Totals column")
  expect two_digits(tab, "Grand total") == "2 7" and carries(tab, "Totals column") == ["+0"]
  expect seal(tab, "Totals column") == "The Totals column adds up"
  expect seal(tab, "Heron row") == "The Heron row doesn't add up"
  expect tab.is_visible("4 of 6 recarved")
}

test "adding up either line of the grand total restores the stone" {
  tab = open_tab("/")
  add_it_up(tab, "Heron row")
  carve(tab, "Turtle jade, ones", 9)
  add_it_up(tab, "Jade column")
  tab.click(face("Grand total, ones"))
  expect offered(tab) == ["Totals row", "Totals column"]
  add_it_up(tab, each("Totals row", "Totals column"))
  expect two_digits(tab, "Grand total") == "2 6" and tab.is_visible("The stone speaks again")
  expect tab.is_visible("gentle · 1 done")
  tab.press("control+z")
  expect two_digits(tab, "Grand total") == "worn worn"
}

test "adding up three numerals can carry two" {
  tab = open_tab("/?stone=lintel-18")
  tab.click(face("Turtle total, ones"))
  add_it_up(tab, "Turtle row")
  expect two_digits(tab, "Turtle total") == "2 2" and carries(tab, "Turtle row") == ["+2"]
  expect tab.is_visible("2 of 13 recarved")
}

test "adding up a tall total notes both carries, and leaves its surviving digit" {
  tab = open_tab("/?stone=altar-12")
  carve(tab, "Heron jade, ones", 17)
  add_it_up(tab, "Heron row")
  expect reading(tab, "Heron total, four-hundreds") == "2"
    and two_digits(tab, "Heron total") == "7 4"
  expect carries(tab, "Heron row") == ["+2", "+1"] and tab.is_visible("3 of 21 recarved")
}

fn misfits(tab: BrowserTab) -> List<Text> {
  tab.texts(css(".misfit[role=status]")).filter(text => not text.is_empty())
}

test "a sum that the stone rules out is refused whole, and the notebook says why" {
  // 45 + 21 = 66, which is written 3, 6. The 6 would fit, but the twenties are 2 or 4.
  tab = open_tab("/")
  press_each(tab, "up 2 down 5 c c 6 control+z")
  stored = saved_text(tab)
  expect misfits(tab) == []
  if each(true, false) { add_it_up(tab, "Totals column") } else { tab.press("shift+c") }
  expect misfits(tab) == [
    "The Totals column comes to 66, which needs 3 in the twenties. The stone rules that out, so nothing was carved.",
  ]

  expect two_digits(tab, "Grand total") == "worn worn" and carries(tab, "Totals column") == ["+1"]
  expect saved_text(tab) == stored and not tab.is_disabled("Redo")

  // It stays while the player looks for the slip, and goes with the next move.
  tab.press("up")
  expect misfits(tab).size == 1
  tab.press("4")
  expect misfits(tab) == []
}

test "a sum that's too tall for its total is refused, and isn't cut down to fit" {
  // The Heron row is 10 + 9 = 19, and its total has no twenties. 10 + 15 = 25 would leave a 5.
  tab = open_tab("/?stone=step-23")
  carve(tab, "Heron jade, ones", 15)
  add_it_up(tab, "Heron row")
  expect misfits(tab)
    == ["The Heron row comes to 25, which is too tall for its total. Nothing was carved."]
  expect reading(tab, "Heron total, ones") == "worn"
  tab.click("Next stone")
  expect misfits(tab) == []
}

test "a sum that differs from a surviving digit is carved, and the notebook says why it's crossed" {
  tab = open_tab("/?stone=altar-12")
  carve(tab, "Heron jade, ones", 19)
  add_it_up(tab, "Heron row")
  expect two_digits(tab, "Heron total") == "7 4" and tab.is_visible("3 of 21 recarved")
  expect seal(tab, "Heron row") == "The Heron row doesn't add up"
  expect misfits(tab)
    == ["The Heron row comes to 946, which needs 6 in the ones, where another digit survives."]

  // A second press changes nothing, so it isn't another move.
  add_it_up(tab, "Heron row")
  tab.click("Undo")
  expect tab.is_visible("1 of 21 recarved") and misfits(tab) == []
}

test "a refused sum ends a half-typed number" {
  // 28 + 21 = 49, and the grand total can't end in 9.
  tab = open_tab("/")
  press_each(tab, "8 up 1 shift+c")
  expect misfits(tab).size == 1
  tab.press("0")
  expect two_digits(tab, "Heron total") == "0 8"
}

test "once its entries are carved, a Stela is restored by adding up alone" {
  tab = open_tab("/?stone=stela-1")
  puzzle = setter.set(:stela, 1)
  for spot in puzzle.stone.worn_spots() {
    if spot.row != totals and spot.column != totals {
      carve(tab, names.spot(spot), puzzle.original.digit(spot))
    }
  }

  for name in ["Heron jade, ones", "Turtle cacao, ones", "Rabbit plumes, ones"] {
    tab.click(face(name))
    press_each(tab, "shift+r shift+c")
  }

  tab.click(face("Grand total, four-hundreds"))
  expect tab.is_visible("24 of 25 recarved")
  add_it_up(tab, "Totals row")
  expect tab.is_visible("The stone speaks again")
}

test "a sum that's shorter than its total is carved with a leading 0" {
  tab = open_tab("/?stone=step-38")
  carve(tab, "Cacao total, ones", 10)
  carve(tab, "Jade total, twenties", 0)
  carve(tab, "Jade total, ones", 0)
  tab.click(face("Grand total, twenties"))
  add_it_up(tab, "Totals row")
  expect two_digits(tab, "Grand total") == "0 10" and carries(tab, "Totals row") == ["+0"]
  expect seal(tab, "Totals row") == "The Totals row adds up"
  expect misfits(tab) == [] and tab.is_visible("4 of 6 recarved")
}

test "the stone's list is a question mark if it's long, but is heard in full, and shown if pencilled" {
  tab = open_tab("/?stone=lintel-21")
  tab.click(face("Turtle total, ones"))
  in_both_sums = css(".figure[aria-pressed=true]")
  expect tab.is_visible("What survives allows 5–10, 12 or 14.")
  expect tab.texts(in_both_sums) == ["?", "?"]
  expect tab.count("Go to Turtle total, ones: 5–10, 12 or 14") == 2
  press_each(tab, "p a")
  expect tab.texts(in_both_sums) == ["5–10, 12, 14", "5–10, 12, 14"]
}
