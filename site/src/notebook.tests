import test_tabs { BrowserTab, css, open_tab }
import ./playing { carve, carve_all_but_the_last, face, pencil }

with test_tabs

const heron_carry = "[aria-label^='Carry into the twenties of the Heron row']"

fn figures(tab: BrowserTab, line: Str) -> List<Text> {
  tab.texts(css("[aria-label='{line}'] .figure"))
}

fn numerals(tab: BrowserTab, line: Str) -> List<Text> {
  tab.texts(css("[aria-label='{line}'] .whole > :not(.caption, .sign, .tick)"))
}

fn ticks(tab: BrowserTab, line: Str) -> (Int, Int) {
  (tab.count(css("[aria-label='{line}'] .exact")), tab.count(css("[aria-label='{line}'] .wrong")))
}

test "the notebook shows the selected digit's row and column, top place first" {
  tab = open_tab("/")
  expect figures(tab, "Heron row") == ["·", "·", "0–10", "14", "11", "5–8"]
  expect figures(tab, "Totals column") == ["0–10", "1", "2, 4", "5–8", "1", "5–8"]
  tab.click(face("Turtle jade, ones"))
  expect tab.texts(css(".addition h2")) == ["Turtle row", "Jade column"]
  expect figures(tab, "Jade column") == ["·", "·", "0–8", "11", "7, 9", "0"]
  tab.click("Go to Jade total, twenties: 0–8")
  expect tab.texts(css(".chisel h2")) == ["Jade total, twenties"]
}

test "whole numerals are worked out once their digits are in" {
  tab = open_tab("/")
  carve(tab, "Heron total, ones", 7)
  expect numerals(tab, "Heron row") == ["14", "11", "?"]
  carve(tab, "Heron total, twenties", 3)
  expect numerals(tab, "Heron row") == ["14", "11", "67"]
}

test "a carry steps through the values that it could have, and is checked against the digits" {
  tab = open_tab("/")
  carve(tab, "Heron total, ones", 5)
  expect ticks(tab, "Heron row") == (0, 0)
  tab.click(css(heron_carry))
  expect tab.texts(css(heron_carry)) == ["+0"] and ticks(tab, "Heron row") == (0, 1)
  tab.click(css(heron_carry))
  expect tab.texts(css(heron_carry)) == ["+1"] and ticks(tab, "Heron row") == (1, 0)
  tab.click(css(heron_carry))
  expect tab.is_visible("Carry into the twenties of the Heron row: not noted")
}

test "the stone marks each finished line as exact or wrong" {
  tab = open_tab("/")
  seal = css(".monument [aria-label^='The Turtle row']")
  expect tab.count(seal) == 0
  carve(tab, "Turtle jade, ones", 7)
  expect tab.attribute(seal, "aria-label") == "The Turtle row doesn't add up"
  tab.click("Carve 9")
  expect tab.attribute(seal, "aria-label") == "The Turtle row adds up"
}

test "three numerals can carry two, and a tall total is read in four-hundreds" {
  // The ones of the Heron row come to 19 + 11 + 14 = 44, and the row to 179 + 191 + 294 = 664.
  tab = open_tab("/?stone=altar-1")
  carve(tab, "Heron jade, ones", 11)
  carve(tab, "Heron total, ones", 4)
  for _ in 0..3 { tab.click(css(heron_carry)) }
  expect tab.texts(css(heron_carry)) == ["+2"] and ticks(tab, "Heron row") == (1, 0)

  carve(tab, "Heron jade, twenties", 9)
  carve(tab, "Heron plumes, twenties", 14)
  carve(tab, "Heron total, twenties", 13)
  carve(tab, "Heron total, four-hundreds", 1)
  expect numerals(tab, "Heron row") == ["179", "191", "294", "664"]
  expect tab.count(css(".monument [aria-label='The Heron row adds up']")) == 1
}

test "the notebook shows a digit's marks in place of the stone's list, however many they are" {
  tab = open_tab("/")
  pencil(tab, "Heron total, ones", "5 7")
  expect figures(tab, "Heron row") == ["·", "·", "0–10", "14", "11", "5, 7"]
  expect tab.texts(css(".figure.pencilled")) == ["5, 7", "5, 7"]
  expect tab.count("Go to Heron total, ones: pencilled 5 or 7") == 2
  pencil(tab, "Heron total, twenties", "a 0")
  expect figures(tab, "Heron row")[2] == "1–10"
  pencil(tab, "Heron total, twenties", "3 6 9")
  expect figures(tab, "Heron row")[2] == "1, 2, 4, 5, 7, 8, 10"
  carve(tab, "Heron total, ones", 6)
  tab.click(face("Heron total, twenties"))
  tab.click("Erase")
  expect figures(tab, "Heron row") == ["·", "·", "0–10", "14", "11", "6"]
  expect tab.count(css(".figure.pencilled")) == 0
}

test "one mark on the last digit brings no tick or cross, and doesn't count" {
  tab = open_tab("/")
  carve_all_but_the_last(tab)
  before = tab.count(css(".tick"))
  pencil(tab, "Grand total, twenties", each("2", "4"))
  expect tab.is_visible("5 of 6 recarved") and tab.count(css(".tick")) == before
  expect ticks(tab, "Totals row") == (0, 0) and ticks(tab, "Totals column") == (0, 0)
  expect tab.count(css(".monument [aria-label^='The Totals']")) == 0
  expect numerals(tab, "Totals row") == ["26", "20", "?"]
}
