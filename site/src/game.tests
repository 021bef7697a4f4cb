import test_tabs { css, open_tab, wait }
import ./playing { carve, face, reading }

with test_tabs

test "the address names the stone, and Back returns to the one before" {
  tab = open_tab("/")
  expect tab.address() == "/?stone=step-1" and tab.is_disabled("Previous stone")
  tab.click("Next stone")
  expect tab.address() == "/?stone=step-2" and tab.is_visible("Step 2")
  tab.click(css("[role=tab]", showing: "Stela"))
  expect tab.is_visible("Stela 1") and tab.count(css(".monument .numeral")) == 16
  tab.back()
  expect tab.is_visible("Step 2") and tab.count(css(".monument .numeral")) == 9
}

test "a link opens its stone, and a bad one opens the last that was played" {
  tab = open_tab("/?stone=altar-7999")
  expect tab.is_visible("Altar 7999") and tab.is_disabled("Next stone")
  tab.visit("/?stone=altar-0")
  expect tab.is_visible("Altar 7999") and tab.address() == "/?stone=altar-7999"
}

test "each stone keeps its own digits and carries, through a reload too" {
  tab = open_tab("/")
  carve(tab, "Heron total, ones", 6)
  tab.click("Carry into the twenties of the Heron row: not noted")
  tab.click("Next stone")
  expect tab.is_visible("0 of 6 recarved") and tab.is_disabled("Undo")
  tab.click("Previous stone")
  tab.reload()
  expect reading(tab, "Heron total, ones") == "6"
  tab.click(face("Heron total, ones"))
  expect tab.is_visible("Carry into the twenties of the Heron row: 0")
}

test "starting over clears the stone, and can be undone" {
  tab = open_tab("/")
  carve(tab, "Heron total, ones", 6)
  tab.click("Start over")
  expect tab.is_visible("0 of 6 recarved")
  tab.click("Undo")
  tab.reload()
  expect reading(tab, "Heron total, ones") == "6"
}

test "two tabs share a stone, and Undo in one can't erase the other's work" {
  (one, other) = (open_tab("/"), open_tab("/"))
  carve(one, "Heron total, ones", 5)
  wait(1s)
  carve(other, "Turtle jade, ones", 9)
  wait(1s)
  expect one.is_visible("2 of 6 recarved") and other.is_visible("2 of 6 recarved")
  expect one.is_disabled("Undo")
}

test "a tab on another stone leaves this one's Undo alone" {
  (one, other) = (open_tab("/"), open_tab("/?stone=lintel-1"))
  carve(one, "Heron total, ones", 5)
  other.click("Next stone")
  wait(1s)
  expect one.is_visible("Step 1") and not one.is_disabled("Undo")
}

test "the game goes on when nothing can be saved, or what was saved can't be read" {
  tab = open_tab("/")
  tab.store(:local, "worn-number-stone", "not JSON")
  tab.reload()
  tab.set_storage_full(true)
  carve(tab, "Heron total, ones", 5)
  expect reading(tab, "Heron total, ones") == "5"
}
