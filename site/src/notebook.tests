import test_tabs { css, open_tab }
import ./playing { carve, face, figures, numerals, press_each, seal, selected_name, ticks }

with test_tabs

const heron_carry = "[aria-label^='Carry into the twenties of the Heron row']"

test "the notebook shows the selected digit's row and column, top place first" {
  tab = open_tab("/")
  expect figures(tab, "Heron row") == ["·", "·", "0–10", "14", "11", "5–8"]
  expect figures(tab, "Totals column") == ["0–10", "1", "2, 4", "5–8", "1", "5–8"]
  tab.click(face("Turtle jade, ones"))
  expect tab.texts(css(".addition h2")) == ["Turtle row", "Jade column"]
  expect figures(tab, "Jade column") == ["·", "·", "0–8", "11", "7, 9", "0"]
  tab.click("Go to Jade total, twenties: 0–8")
  expect selected_name(tab) == "Jade total, twenties"
}

test "whole numerals are worked out once their digits are in" {
  tab = open_tab("/")
  carve(tab, "Heron total, ones", 7)
  expect numerals(tab, "Heron row") == ["14", "11", "?"]
  carve(tab, "Heron total, twenties", 3)
  expect numerals(tab, "Heron row") == ["14", "11", "67"]
}

test "a carry steps through the values that it could have, and is checked against the digits" {
  tab = open_tab("/")
  carve(tab, "Heron total, ones", 5)
  expect ticks(tab, "Heron row") == (0, 0)
  tab.click(css(heron_carry))
  expect tab.texts(css(heron_carry)) == ["+0"] and ticks(tab, "Heron row") == (0, 1)
  tab.click(css(heron_carry))
  expect tab.texts(css(heron_carry)) == ["+1"] and ticks(tab, "Heron row") == (1, 0)
  tab.click(css(heron_carry))
  expect tab.is_visible("Carry into the twenties of the Heron row: not noted")
}

test "the stone says whether each finished line is exact or wrong" {
  tab = open_tab("/")
  expect tab.count(css(".monument [aria-label^='The Turtle row']")) == 0
  carve(tab, "Turtle jade, ones", 7)
  expect seal(tab, "Turtle row") == "The Turtle row doesn't add up"
  tab.click("Carve 9")
  expect seal(tab, "Turtle row") == "The Turtle row adds up"
}

test "three numerals can carry two, and a tall total is read in four-hundreds" {
  // The ones of the Heron row come to 19 + 11 + 14 = 44, and the row to 179 + 191 + 294 = 664.
  tab = open_tab("/?stone=altar-1")
  carve(tab, "Heron jade, ones", 11)
  carve(tab, "Heron total, ones", 4)
  for _ in 0..3 { tab.click(css(heron_carry)) }
  expect tab.texts(css(heron_carry)) == ["+2"] and ticks(tab, "Heron row") == (1, 0)

  carve(tab, "Heron jade, twenties", 9)
  carve(tab, "Heron plumes, twenties", 14)
  carve(tab, "Heron total, twenties", 13)
  carve(tab, "Heron total, four-hundreds", 1)
  expect numerals(tab, "Heron row") == ["179", "191", "294", "664"]
  expect tab.count(css(".monument [aria-label='The Heron row adds up']")) == 1
}

test "the stone's list is a question mark if it's long, but is heard in full, and shown if pencilled" {
  tab = open_tab("/?stone=lintel-21")
  tab.click(face("Turtle total, ones"))
  in_both_sums = css(".figure[aria-pressed=true]")
  expect tab.is_visible("What survives allows 5–10, 12 or 14.")
  expect tab.texts(in_both_sums) == ["?", "?"]
  expect tab.count("Go to Turtle total, ones: 5–10, 12 or 14") == 2
  press_each(tab, "p a")
  expect tab.texts(in_both_sums) == ["5–10, 12, 14", "5–10, 12, 14"]
}
