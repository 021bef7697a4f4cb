import test_tabs { BrowserTab, css, open_tab, wait }
import ./forged_saves { forge_save, with_right_digits }
import ./playing {
  carve, carve_all_but_the_last, expect_no_change, open_in_chromium, press_each, reading,
  restore_step_1, selected_name,
}

with test_tabs

test "starting over clears the stone, and can be undone" {
  tab = open_tab("/")
  carve(tab, "Heron total, ones", 6)
  tab.click("Start over")
  tab.click("Clear the stone")
  expect tab.is_visible("0 of 6 recarved")
  tab.click("Undo")
  tab.reload()
  expect reading(tab, "Heron total, ones") == "6"
}

test "one slip on Start over doesn't lose a restored stone" {
  tab = open_tab("/")
  restore_step_1(tab)
  tab.click("Start over")
  tab.reload()
  expect tab.is_visible("6 of 6 recarved") and tab.is_visible("gentle · 1 done")
}

const warning = "the stone will no longer count as done"

test "Start over names the stone, and keeps the work and the keys from it unless it's told to clear" {
  tab = open_tab("/")
  carve(tab, "Heron total, ones", 6)
  tab.click("Start over")
  expect tab.is_visible("Start Step 1 over?") and not tab.has_text(css("dialog"), warning)
  expect tab.is_focused("Keep my work")
  press_each(tab, "7 backspace control+z r up")
  if each(true, false) { tab.press(each("escape", "enter")) } else { tab.click("Keep my work") }
  expect tab.count(css("dialog")) == 0 and tab.is_focused("Start over")
  expect reading(tab, "Heron total, ones") == "6"
  expect selected_name(tab) == "Heron total, ones" and tab.count(css(".noted")) == 0
  tab.reload()
  expect reading(tab, "Heron total, ones") == "6"
}

test "keys don't reach the stone after a press beside the question's buttons, or Tab past them" {
  tab = open_tab("/")
  carve(tab, "Heron total, ones", 6)
  tab.click("Start over")
  tab.point_at(css("dialog"), 5.0, 5.0)
  tab.pointer_down()
  tab.pointer_up()
  for _ in 0..5 {
    tab.press("7")
    tab.press("tab")
  }

  tab.press("escape")
  expect reading(tab, "Heron total, ones") == "6"
}

test "clearing a restored stone warns that it won't count as done, and Undo brings that back" {
  tab = open_tab("/")
  restore_step_1(tab)
  tab.click("Start over")
  expect tab.has_text(css("dialog"), warning)
  tab.click("Clear the stone")
  expect tab.count(css("dialog")) == 0 and tab.is_visible("0 of 6 recarved")
  expect tab.texts(css("[role=tab] small"))[0] == "gentle"
  tab.click("Undo")
  expect tab.is_visible("The stone speaks again") and tab.is_visible("gentle · 1 done")
}

test "Start over does nothing on a blank stone, but asks about a lone carry of 0" {
  tab = open_tab("/")
  tab.click("Hint")
  expect_no_change(tab, () => tab.click("Start over"))
  expect tab.is_disabled("Undo")
  tab.click("Carry into the twenties of the Heron row: not noted")
  tab.click("Start over")
  tab.click("Clear the stone")
  expect tab.is_visible("Carry into the twenties of the Heron row: not noted")
}

test "going Back takes the question away, so that its answer can't clear another stone" {
  tab = open_tab("/")
  carve(tab, "Heron total, ones", 6)
  tab.click("Next stone")
  tab.press("2")
  tab.click("Start over")
  expect tab.is_visible("Start Step 2 over?")
  tab.back()
  expect tab.count(css("dialog")) == 0 and reading(tab, "Heron total, ones") == "6"
  tab.forward()
  expect tab.is_visible("Step 2") and tab.is_visible("1 of 6 recarved")
}

// The simulated browser doesn't order the events of Back and Forward as Chromium does.
fn restore_and_go_on() -> BrowserTab {
  tab = open_in_chromium("/")
  restore_step_1(tab)
  tab.click("On to Step 2")
  tab
}

fn expect_no_question(tab: BrowserTab, title: Str, count: Str) {
  expect tab.count(css("dialog")) == 0 and tab.is_visible(title) and tab.is_visible(count)
}

test "going Back to a restored stone doesn't turn the question on it" {
  set_time_limit(120s)
  tab = restore_and_go_on()
  tab.press("2")
  tab.click("Start over")
  tab.back()
  expect_no_question(tab, "Step 1", "6 of 6 recarved")
  expect tab.is_visible("gentle · 1 done")
  tab.forward()
  expect_no_question(tab, "Step 2", "1 of 6 recarved")
}

test "going Forward from a restored stone takes the question away, and it can be asked again" {
  set_time_limit(120s)
  tab = restore_and_go_on()
  tab.back()
  tab.click("Start over")
  tab.forward()
  expect_no_question(tab, "Step 2", "0 of 6 recarved")
  tab.back()
  expect_no_question(tab, "Step 1", "6 of 6 recarved")
  tab.click("Start over")
  tab.click("Clear the stone")
  expect_no_question(tab, "Step 1", "0 of 6 recarved")
}

test "leaving a stone keeps its work and the next one's, however far along each is" {
  set_time_limit(120s)
  (left, reached, is_forward) = (each(1, 6), each(0, 2, 6), each(false, true))
  tab = open_in_chromium("/")
  (first, second) = if is_forward { (left, reached) } else { (reached, left) }
  forge_save(tab, [
    ("step-1", with_right_digits(:step, 1, first)),
    ("step-2", with_right_digits(:step, 2, second)),
  ])

  tab.click("Next stone")
  if is_forward { tab.back() }
  tab.click("Start over")
  expect tab.count(css("dialog")) == 1
  if is_forward { tab.forward() } else { tab.back() }
  expect tab.count(css("dialog")) == 0 and tab.is_visible("{reached} of 6 recarved")
  expect tab.is_focused("Start over")
  if is_forward { tab.back() } else { tab.forward() }
  expect tab.count(css("dialog")) == 0 and tab.is_visible("{left} of 6 recarved")
}

test "leaving for another site takes the question away too" {
  tab = open_tab("/")
  tab.press("5")
  tab.click("Start over")

  // No test's browser keeps a page to come back to, so this is the event that one would send.
  tab.fire_event(css("dialog"), "pagehide")
  expect_no_question(tab, "Step 1", "1 of 6 recarved")
}

test "the question gains its warning if another tab restores the stone meanwhile" {
  (one, other) = (open_tab("/"), open_tab("/"))
  carve_all_but_the_last(other)
  wait(1s)
  one.click("Start over")
  expect not one.has_text(css("dialog"), warning)
  other.click("Carve 2")
  wait(1s)
  expect one.has_text(css("dialog"), warning) and one.is_focused("Keep my work")
  one.click("Clear the stone")
  wait(1s)
  expect other.is_visible("0 of 6 recarved") and one.count(css("dialog")) == 0
}
