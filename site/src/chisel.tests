import test_tabs { css, open_tab }
import ./playing { carve, face, reading, selected_name }

with test_tabs

test "the chisel offers just the digits that agree with the selected face" {
  tab = open_tab("/")
  expect selected_name(tab) == "Heron total, ones"
  expect tab.texts(css(".candidate.allowed")) == ["5", "6", "7", "8"]
  tab.click(face("Turtle jade, ones"))
  expect tab.texts(css(".candidate.allowed")) == ["7", "9"]
  expect tab.is_visible("What survives allows 7 or 9.")
}

test "a digit that's ruled out is refused with a reason, and leaves the carving alone" {
  tab = open_tab("/")
  carve(tab, "Turtle jade, ones", 7)
  tab.click("Why not 12?")
  expect tab.has_text(css(".refusal"), "12 needs a bar where") and tab.count(css(".clash")) > 0
  expect reading(tab, "Turtle jade, ones") == "7"
  tab.click(face("Heron total, ones"))
  expect tab.count(css(".refusal")) == 0 and tab.count(css(".clash")) == 0
}

test "a recarved digit is drawn on the stone, and can be changed or erased" {
  tab = open_tab("/")
  carve(tab, "Turtle jade, ones", 7)
  tab.click("Carve 9")
  expect tab.count(css(".monument .recarved .dot")) == 4
  expect tab.count(css(".monument .recarved .bar")) == 1
  expect tab.is_visible("1 of 6 recarved")
  tab.click("Erase")
  expect reading(tab, "Turtle jade, ones") == "worn" and tab.is_visible("0 of 6 recarved")
}
