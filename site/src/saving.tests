import test_tabs { BrowserTab, open_tab, wait }
import ./forged_saves { forge_save, save_key, with_carving }
import ./playing { carve, face, press_each, reading }

with test_tabs

// What a save keeps, and what happens when there can't be one.

test "each stone keeps its own digits and carries, through a reload too" {
  tab = open_tab("/")
  carve(tab, "Heron total, ones", 6)
  tab.click("Carry into the twenties of the Heron row: not noted")
  tab.click("Next stone")
  expect tab.is_visible("0 of 6 recarved") and tab.is_disabled("Undo")
  tab.click("Previous stone")
  tab.reload()
  expect reading(tab, "Heron total, ones") == "6"
  tab.click(face("Heron total, ones"))
  expect tab.is_visible("Carry into the twenties of the Heron row: 0")
}

test "a game that was saved by the first release still opens" {
  tab = open_tab("/")

  // This stays just as it was written. It has a digit, a row's carry and a column's.
  text = `{"stones":{"step-1":{"notes":[{"unknown":9,"value":6},{"unknown":49,"value":0},{"unknown":70,"value":1}]}}}`
  tab.store(:local, save_key, text)
  tab.reload()
  expect reading(tab, "Heron total, ones") == "6" and tab.is_visible("1 of 6 recarved")
  tab.click(face("Heron total, ones"))
  expect tab.is_visible("Carry into the twenties of the Heron row: 0")
  expect tab.is_visible("Carry into the twenties of the Totals column: 1")
}

test "a save that can't be read is set aside, and the game opens as for a newcomer" {
  tab = open_tab("/?stone=lintel-2")
  tab.store(:local, save_key, "not JSON")
  tab.visit("/")
  expect tab.is_visible("Step 1") and tab.is_visible("0 of 6 recarved")
  expect tab.is_visible("New here? Take the lesson")
  expect tab.stored(:local, "{save_key}.unread") == "not JSON"
}

test "the game goes on when nothing can be saved, or what was saved can't be read" {
  tab = open_tab("/")
  tab.store(:local, save_key, "not JSON")
  tab.reload()
  tab.set_storage_full(true)
  carve(tab, "Heron total, ones", 5)
  expect reading(tab, "Heron total, ones") == "5"
}

test "a move that couldn't be saved is kept, and is saved once there's room" {
  tab = open_tab("/")
  tab.set_storage_full(true)
  carve(tab, "Heron total, ones", 5)
  expect tab.is_visible("Your changes couldn't be saved on this device.")
  tab.click("Next stone")
  tab.set_storage_full(false)
  tab.click("Previous stone")
  tab.reload()
  expect reading(tab, "Heron total, ones") == "5"
}

// Two tabs at once.

test "two tabs share a stone, and Undo in one can't erase the other's work" {
  (one, other) = (open_tab("/"), open_tab("/"))
  carve(one, "Heron total, ones", 5)
  wait(1s)
  carve(other, "Turtle jade, ones", 9)
  wait(1s)
  expect one.is_visible("2 of 6 recarved") and other.is_visible("2 of 6 recarved")
  expect one.is_disabled("Undo")
}

test "a tab on another stone leaves this one's Undo alone" {
  (one, other) = (open_tab("/"), open_tab("/?stone=lintel-1"))
  carve(one, "Heron total, ones", 5)
  other.click("Next stone")
  wait(1s)
  expect one.is_visible("Step 1") and not one.is_disabled("Undo")
}

// Another tab carves the Turtle's jade as 9, and this one isn't told.
fn miss_a_carving(tab: BrowserTab, slug: Str = "step-1") {
  forge_save(tab, [(slug, with_carving("Turtle jade, ones", 9))], is_heard: false)
}

test "a tab that missed another's work doesn't save over it" {
  tab = open_tab("/")

  // These leave something to erase, undo and redo, and a hint to write in.
  press_each(tab, "5 6 control+z h h")
  tab.click(face("Heron total, ones"))
  miss_a_carving(tab)
  if each(true, false) {
    tab.click(each("Carve 6", "Erase", "Undo", "Redo", "Write it in", "Add it up: Heron row"))
  } else {
    tab.press(each("7", "r", "backspace", "shift+r"))
  }

  tab.reload()
  expect reading(tab, "Turtle jade, ones") == "9"
}

test "a tab that missed another's work on the next stone doesn't save over it" {
  tab = open_tab("/?stone=step-2")
  miss_a_carving(tab)
  tab.click("Previous stone")
  carve(tab, "Heron total, ones", 5)
  tab.reload()
  expect reading(tab, "Turtle jade, ones") == "9" and reading(tab, "Heron total, ones") == "5"
}

test "a move stays on the stone, though the tab had missed a save" {
  tab = open_tab("/")
  miss_a_carving(tab, slug: each("step-1", "step-2"))
  carve(tab, "Heron total, ones", 5)
  expect reading(tab, "Heron total, ones") == "5"
  tab.reload()
  expect reading(tab, "Heron total, ones") == "5"
}

test "half a typed number isn't taken back over another tab's work" {
  tab = open_tab("/")
  press_each(tab, "up 1")
  miss_a_carving(tab)
  tab.press("0")
  tab.reload()
  expect reading(tab, "Turtle jade, ones") == "9"
}

test "starting over in a tab that missed another's work can bring that work back" {
  tab = open_tab("/")
  miss_a_carving(tab)
  tab.click("Start over")
  tab.click("Clear the stone")
  tab.click("Undo")
  tab.reload()
  expect reading(tab, "Turtle jade, ones") == "9"
}

test "clearing can be undone to work that was saved, unheard, while the question was open" {
  tab = open_tab("/")
  carve(tab, "Heron total, ones", 6)
  tab.click("Start over")
  miss_a_carving(tab)
  tab.click("Clear the stone")
  expect tab.is_visible("0 of 6 recarved")
  tab.click("Undo")
  expect reading(tab, "Turtle jade, ones") == "9"
}
