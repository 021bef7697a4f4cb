// Typing a number to carve it. With the pencil on, see pencil_typing.tests.
import test_tabs { BrowserTab, css, open_tab, wait }
import ./playing { carve, carve_all_but_the_last, face, hold, press_each, reading }

with test_tabs

test "a number is typed in one figure or two, and can be erased or undone" {
  tab = open_tab("/")
  press_each(tab, "up 1")
  expect reading(tab, "Heron total, twenties") == "1"
  tab.press("0")
  expect reading(tab, "Heron total, twenties") == "10"
  tab.press("3")
  expect reading(tab, "Heron total, twenties") == "3"
  tab.press("backspace")
  expect reading(tab, "Heron total, twenties") == "worn"
  tab.press("control+z")
  expect reading(tab, "Heron total, twenties") == "3"
}

test "a half-typed number doesn't follow the selection" {
  tab = open_tab("/")
  press_each(tab, "up 1 down 5")
  expect reading(tab, "Heron total, twenties") == "1" and reading(tab, "Heron total, ones") == "5"
}

test "a 1 that has been left to stand can be corrected by typing another digit" {
  tab = open_tab("/")
  tab.click(face("Jade total, twenties"))
  tab.press("1")
  wait(10m)
  tab.press("2")
  expect reading(tab, "Jade total, twenties") == "2"
  tab.click("Undo")
  expect reading(tab, "Jade total, twenties") == "1"
}

test "the page asks for a second figure for just as long as it would take one" {
  tab = open_tab("/")
  press_each(tab, "up 1")
  wait(1900ms)
  expect tab.is_visible("Type a second figure for 10 to 19.")
  wait(200ms)
  expect tab.is_visible("What survives allows 0–10.")
}

test "a 1 that's ruled out is refused only once it can't be the start of a number that fits" {
  reason = "1 needs bare stone where a bar survives."
  tab = open_tab("/?stone=lintel-1")
  tab.click(face("Turtle jade, ones"))
  tab.press("1")
  expect tab.is_visible("Type a second figure for 10 to 19.") and tab.count(css(".clash")) == 0
  wait(2100ms)
  expect tab.texts(css(".refusal")) == [reason] and tab.count(css(".clash")) > 0
  expect reading(tab, "Turtle jade, ones") == "worn" and tab.is_disabled("Undo")
  press_each(tab, "1 2")
  expect reading(tab, "Turtle jade, ones") == "12"
  tab.click(face("Heron cacao, ones"))
  expect tab.is_visible("What survives allows 7 or 9.")
  tab.press("1")
  expect tab.texts(css(".refusal")) == [reason] and tab.count(css(".clash")) > 0
}

// Types a number, and then stops to think.
fn type_number(tab: BrowserTab, number: Int, between_keys: Duration, repeats: Int) {
  for figure in "{number}".chars {
    wait(between_keys)
    hold(tab, "{figure}", repeats)
  }

  wait(3s)
}

test "each number means what was typed, whatever was typed a while before it" {
  set_time_limit(120s)
  (label, lowest, highest) = each(("Heron total, twenties", 0, 10), ("Heron total, ones", 5, 8))
  (between_keys, repeats) = (each(0ms, 1500ms), each(0, 1))
  tab = open_tab("/")
  tab.click(face(label))
  var carved = "worn"
  for earlier in [1, 5, 10, 11] {
    for later in 0..20 {
      for number in [earlier, later] {
        type_number(tab, number, between_keys, repeats)
        if lowest <= number <= highest {
          carved = "{number}"
          expect tab.count(css(".refusal")) == 0
        } else {
          expect tab.texts(css(".refusal")) is [reason] and reason.starts_with("{number} needs")
        }

        expect reading(tab, label) == carved
      }
    }
  }
}

test "a typed number that the stone rules out is refused" {
  tab = open_tab("/")
  press_each(tab, "1 5")
  expect tab.has_text(css(".refusal"), "15 needs") and reading(tab, "Heron total, ones") == "worn"
}

test "a refused number leaves the stone as it was, even where its first figure fits" {
  tab = open_tab("/")
  carve(tab, "Heron total, twenties", 5)
  press_each(tab, "1 5")
  expect tab.has_text(css(".refusal"), "15 needs") and reading(tab, "Heron total, twenties") == "5"
  tab.reload()
  expect reading(tab, "Heron total, twenties") == "5"
}

test "a refused number leaves Undo and Redo as they were" {
  tab = open_tab("/")
  press_each(tab, "up 5 7 control+z 1 5 control+shift+z")
  expect reading(tab, "Heron total, twenties") == "7"
  press_each(tab, "1 5 control+z control+z")
  expect reading(tab, "Heron total, twenties") == "worn" and tab.is_disabled("Undo")
}

test "a number of two figures is undone in one step" {
  tab = open_tab("/")
  press_each(tab, "up 5 1 0 control+z")
  expect reading(tab, "Heron total, twenties") == "5"
}

test "a 1 that restores the stone isn't taken back by another figure" {
  tab = open_tab("/")
  carve_all_but_the_last(tab)
  tab.click(face("Heron total, twenties"))
  tab.press("backspace")
  carve(tab, "Grand total, twenties", 2)
  tab.click(face("Heron total, twenties"))
  press_each(tab, "1 0")
  expect tab.is_visible("The stone speaks again")
}
