// Steps that the page tests share. The first stone is this one, with the bracketed digits worn.
//
//                cacao     jade     totals
//     Heron        14   +   11   = [1][5]     25
//     Turtle       12   +   [9]  =  1  1      21
//     totals      1 6   + [1] 0  = [2][6]     26 + 20 = 46
import test_tabs { BrowserTab, css, open_tab }
import ./forged_saves { saved_text }

// The simulated browser has no layout, so measuring anything moves a test to Chromium.
pub fn open_in_chromium(address: Str) -> BrowserTab {
  tab = open_tab(address)
  _ = tab.bounding_box(css("html"))
  tab
}

pub fn face(name: Str) -> Text { css(".monument [aria-label^='{name}:']") }

// What a screen reader says that a digit on the stone is.
pub fn reading(tab: BrowserTab, name: Str) -> Text {
  label = tab.attribute(face(name), "aria-label") else panic("a face should have a label")
  label[name.size + 2..]
}

// The digit that the chisel is on, such as "Heron total, ones".
pub fn selected_name(tab: BrowserTab) -> Text {
  [name] = tab.texts(css(".chisel h2")) else panic("just one digit should be selected")
  name
}

pub fn carve(tab: BrowserTab, name: Str, digit: Int) {
  tab.click(face(name))
  tab.click("Carve {digit}")
}

pub fn carve_all_but_the_last(tab: BrowserTab) {
  carve(tab, "Heron total, ones", 5)
  carve(tab, "Heron total, twenties", 1)
  carve(tab, "Turtle jade, ones", 9)
  carve(tab, "Jade total, twenties", 1)
  carve(tab, "Grand total, ones", 6)
  tab.click(face("Grand total, twenties"))
}

pub fn restore_step_1(tab: BrowserTab) {
  carve_all_but_the_last(tab)
  tab.click("Carve 2")
}

pub fn press_each(tab: BrowserTab, keys: Str) {
  for key in keys.split(' ') { tab.press(key) }
}

// Holds down a key such as "h" or "control+z", through this many repeats.
pub fn hold(tab: BrowserTab, keys: Str, repeats: Int) {
  held = keys.split('+').list()
  for key in held { tab.key_down(key) }
  for _ in 0..repeats { tab.key_repeat(held[held.size - 1]) }
  for key in held.reversed() { tab.key_up(key) }
}

// Types these with the pencil, which is off before and after.
pub fn pencil(tab: BrowserTab, name: Str, keys: Str) {
  tab.click(face(name))
  press_each(tab, "p {keys} p")
}

pub fn add_it_up(tab: BrowserTab, line: Str) { tab.click("Add it up: {line}") }

// What the notebook shows in a line's circles, from the top place down.
pub fn carries(tab: BrowserTab, line: Str) -> List<Text> {
  tab.texts(css("[aria-label='{line}'] .carry"))
}

// The carvings that the chisel shows as marked.
pub fn marked(tab: BrowserTab) -> Text { tab.texts(css(".candidate.marked")).join(" ") }

pub fn chisel_says(tab: BrowserTab) -> Text { tab.texts(css(".caption [role=status]")).join("") }

// The digits in one of the notebook's sums, a place at a time from the top.
pub fn figures(tab: BrowserTab, line: Str) -> List<Text> {
  tab.texts(css("[aria-label='{line}'] .figure"))
}

// The whole numerals under one of the notebook's sums.
pub fn numerals(tab: BrowserTab, line: Str) -> List<Text> {
  tab.texts(css("[aria-label='{line}'] .whole > :not(.caption, .sign, .tick)"))
}

// How many ticks one of the notebook's sums has, and how many crosses.
pub fn ticks(tab: BrowserTab, line: Str) -> (Int, Int) {
  (tab.count(css("[aria-label='{line}'] .exact")), tab.count(css("[aria-label='{line}'] .wrong")))
}

// What the stone says beside a line's total, once the line has all its digits.
pub fn seal(tab: BrowserTab, line: Str) -> Text? {
  tab.attribute(css(".monument [aria-label^='The {line}']"), "aria-label")
}

// These steps change neither what shows nor what's saved.
pub fn expect_no_change(tab: BrowserTab, steps: fn()) {
  (shown, stored) = (tab.screen(), saved_text(tab))
  steps()
  expect tab.screen() == shown and saved_text(tab) == stored
}

pub data Screen { width: Int, height: Int }

pub fn Screen.shows(self, tab: BrowserTab, target: Str) -> Bool {
  tab.bounding_boxes(target).all(box => {
    box.x >= 0.0
      and box.y >= 0.0
      and box.x + box.width <= F64(@width)
      and box.y + box.height <= F64(@height)
  })
}
