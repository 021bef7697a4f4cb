import test_tabs { BrowserTab, css, open_tab }
import ./playing { carve, face, marked, pencil, press_each, reading, selected_name }

with test_tabs

test "the chisel offers just the digits that agree with the selected face" {
  tab = open_tab("/")
  expect selected_name(tab) == "Heron total, ones"
  expect tab.texts(css(".candidate.allowed")) == ["5", "6", "7", "8"]
  tab.click(face("Turtle jade, ones"))
  expect tab.texts(css(".candidate.allowed")) == ["7", "9"]
  expect tab.is_visible("What survives allows 7 or 9.")
}

test "a digit that's ruled out is refused with a reason, and leaves the carving alone" {
  tab = open_tab("/")
  carve(tab, "Turtle jade, ones", 7)
  tab.click("Why not 12?")
  expect tab.has_text(css(".refusal"), "12 needs a bar where") and tab.count(css(".clash")) > 0
  expect reading(tab, "Turtle jade, ones") == "7"
  tab.click(face("Heron total, ones"))
  expect tab.count(css(".refusal")) == 0 and tab.count(css(".clash")) == 0
}

test "a recarved digit is drawn on the stone, and can be changed or erased" {
  tab = open_tab("/")
  carve(tab, "Turtle jade, ones", 7)
  tab.click("Carve 9")
  expect tab.count(css(".monument .recarved .dot")) == 4
  expect tab.count(css(".monument .recarved .bar")) == 1
  expect tab.is_visible("1 of 6 recarved")
  tab.click("Erase")
  expect reading(tab, "Turtle jade, ones") == "worn" and tab.is_visible("0 of 6 recarved")
}

test "undo takes back one change, however often the same digit was pressed" {
  tab = open_tab("/")
  carve(tab, "Turtle jade, ones", 7)
  tab.click("Carve 9")
  tab.click("Carve 9")
  tab.click("Undo")
  expect reading(tab, "Turtle jade, ones") == "7"
  tab.click("Undo")
  expect tab.is_disabled("Undo")
  tab.click("Redo")
  expect reading(tab, "Turtle jade, ones") == "7"
}

fn says(tab: BrowserTab) -> Text { tab.texts(css(".caption [role=status]")).join("") }

test "the pencil marks a candidate or takes its mark off, refuses the rest, and never carves" {
  tab = open_tab("/")
  tab.click(face("Heron total, ones"))
  press_each(tab, "p 5 7")
  expect marked(tab) == "5 7" and says(tab) == "What survives allows 5–8."
  expect tab.is_visible("0 of 6 recarved")
  tab.press("9")
  expect says(tab) == "9 needs a dot where bare stone survives." and marked(tab) == "5 7"
  tab.press("7")
  expect marked(tab) == "5" and tab.is_visible("0 of 6 recarved")
  tab.click("Undo")
  expect marked(tab) == "5 7"
  tab.reload()
  expect marked(tab) == "5 7" and not tab.is_checked("Pencil")
}

test "Pencil all marks every candidate in one move, but only while the pencil is on" {
  tab = open_tab("/")
  tab.press("a")
  expect tab.is_disabled("Pencil all") and marked(tab) == "" and tab.is_disabled("Undo")
  tab.click("Pencil")
  expect tab.is_checked("Pencil") and tab.count(css(".pencilling")) == 1
  tab.click("Pencil 6")
  for _ in 0..2 { tab.click("Pencil all") }
  expect marked(tab) == "5 6 7 8"
  tab.click("Undo")
  expect marked(tab) == "6"
}

test "marks wait under a carving, which takes no pencil, and are erased after it" {
  tab = open_tab("/")
  pencil(tab, "Heron total, ones", "6 7")
  tab.click("Carve 5")
  expect tab.is_visible("1 of 6 recarved") and marked(tab) == ""
  press_each(tab, "p {each("8", "6", "a")}")
  expect says(tab) == "To pencil this digit, erase it first."
  expect reading(tab, "Heron total, ones") == "5" and tab.count(css(".close-up .recarved")) == 1
  is_by_key = each(true, false)
  for left in ["6 7", ""] {
    if is_by_key { tab.press("backspace") } else { tab.click("Erase") }
    expect marked(tab) == left and tab.is_visible("0 of 6 recarved")
  }

  expect tab.is_disabled("Erase") and tab.texts(css(".current .open"))[0] == "5–8"
}

test "with the pencil on a recarved digit, no second figure is asked for, and a clash is explained" {
  tab = open_tab("/")
  carve(tab, "Heron total, twenties", 3)
  press_each(tab, "p 1")
  expect says(tab) == "To pencil this digit, erase it first."
  tab.press("5")
  expect says(tab) == "To pencil this digit, erase it first."
  expect reading(tab, "Heron total, twenties") == "3"
  press_each(tab, "4 p")
  expect says(tab) == "What survives allows 0–10."
  carve(tab, "Heron total, ones", 6)
  press_each(tab, "p 1 5")
  expect says(tab).starts_with("15 needs") and reading(tab, "Heron total, ones") == "6"
}

test "a screen reader hears the chisel's marks, with the pencil on or off" {
  tab = open_tab("/")
  press_each(tab, "p 5 7")
  expect ["Pencil 5", "Pencil 6"].map(label => tab.attribute(label, "aria-pressed") else "")
    == ["true", "false"]
  expect tab.texts(css(".pencil [role=status]")) == ["The pencil is on. You've pencilled 5 or 7."]
  tab.press("p")
  expect tab.is_visible("Carve 6")
    and tab.attribute("Carve 7, pencilled", "aria-pressed") == "false"
  tab.click("Carve 7, pencilled")
  expect reading(tab, "Heron total, ones") == "7"
  expect tab.texts(css(".pencil [role=status]")) == ["The pencil is off."]
}
