import test_tabs { css, open_tab }
import ./playing { carve, face, press_each, reading, selected_name }

with test_tabs

test "a hint says where to look, then why, and only then writes the answer" {
  tab = open_tab("/")
  tab.click(face("Grand total, twenties"))
  tab.click("Hint")
  expect tab.texts(css(".advice p"))
    == ["Look at the ones of the Heron row. They settle a digit of Heron total."]
  expect selected_name(tab) == "Heron total, ones"
  expect tab.texts(css(".hinted .figure")) == ["14", "11", "5–8"]
  tab.click("Show me")
  expect tab.texts(css(".advice p"))
    == ["14 + 11 → write ?, carry (0 or 1)", "The stone allows 5–8, and only 5 works."]
  expect reading(tab, "Heron total, ones") == "worn"
  tab.click("Write it in")
  expect reading(tab, "Heron total, ones") == "5" and tab.is_visible("Hint")
}

test "a hint about a row of three shows all three digits" {
  // The Turtle row is 367 + 32 + 209, whose ones come to 7 + 12 + 9 = 28.
  tab = open_tab("/?stone=altar-1")
  while not tab.has_text(css(".advice"), "Look at the ones of the Turtle row.") {
    tab.click(css(".advice button"))
  }

  tab.click("Show me")
  expect tab.texts(css(".working")) == ["7 + ? + 9 → write 8, carry (0–2)"]
}

test "a hint points out a wrong digit, and offers to rub it out" {
  tab = open_tab("/")
  carve(tab, "Turtle jade, ones", 7)
  tab.click(face("Heron total, ones"))
  tab.click("Hint")
  expect tab.has_text(css(".advice"), "Look again at the ones digit of Turtle jade.")
  tab.click("Rub it out")
  expect reading(tab, "Turtle jade, ones") == "worn"
}

test "a hint points out a wrong carry, opens the notebook at it, and rubs out only that" {
  tab = open_tab("/")
  carve(tab, "Heron total, ones", 5)
  tab.click("Carry into the twenties of the Heron row: not noted")
  tab.click(face("Turtle jade, ones"))
  tab.click("Hint")
  expect tab.has_text(css(".advice"), "Look again at the carry into the twenties of the Heron row.")
  expect tab.is_visible("Carry into the twenties of the Heron row: 0")
  tab.click("Rub it out")
  expect tab.is_visible("Carry into the twenties of the Heron row: not noted")
  expect reading(tab, "Heron total, ones") == "5"
}

test "a hint goes as soon as it could be out of date" {
  tab = open_tab("/")
  carve(tab, "Turtle jade, ones", 9)
  tab.click("Hint")
  tab.click("Show me")
  tab.click(each("Carve 6", "Undo", "Next stone"))
  expect tab.is_visible("Hint") and tab.count(css(".hinted")) == 0
}

test "H goes as far as a hint's answer, and never writes it in or rubs anything out" {
  tab = open_tab("/")
  press_each(tab, "h h h h")
  expect tab.has_text(css(".advice"), "only 5 works")
  expect tab.is_visible("Write it in") and tab.is_visible("0 of 6 recarved")
  carve(tab, "Turtle jade, ones", 7)
  press_each(tab, "h h h")
  expect tab.has_text(css(".advice"), "Look again at the ones digit of Turtle jade.")
  expect tab.is_visible("Rub it out") and reading(tab, "Turtle jade, ones") == "7"
}
