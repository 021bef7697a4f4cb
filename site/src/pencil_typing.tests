// How the pencil reads a typed 1, and the figure after it.
import random
import test_tabs { BrowserTab, css, open_tab, wait }
import ./playing { carve, chisel_says, face, marked, press_each, reading }

with test_tabs

test "a pencilled number of two figures is one move, and leaves the mark for 1 as it was" {
  tab = open_tab("/")
  tab.click("Pencil")
  tab.click(face("Heron total, twenties"))
  press_each(tab, "1 0")
  expect marked(tab) == "10"
  tab.click("Undo")
  expect marked(tab) == "" and tab.is_disabled("Undo")
  tab.press("a")
  expect marked(tab) == "0 1 2 3 4 5 6 7 8 9 10"
  tab.press("0")
  expect marked(tab) == "1 2 3 4 5 6 7 8 9 10"
  press_each(tab, "1 0")
  expect marked(tab) == "1 2 3 4 5 6 7 8 9"
  tab.click(face("Jade total, twenties"))
  tab.click("Pencil 1")
  press_each(tab, "1 9")
  expect tab.has_text(css(".refusal"), "19 needs") and marked(tab) == "1"
}

test "1 and then 3 are two marks, and two moves, where the stone rules out 13" {
  tab = open_tab("/")
  press_each(tab, "up p 1 3")
  expect marked(tab) == "1 3" and tab.count(css(".refusal")) == 0
  tab.click("Undo")
  expect marked(tab) == "1"
  tab.click("Undo")
  expect marked(tab) == "" and tab.is_disabled("Undo")
  press_each(tab, "1 0")
  expect marked(tab) == "10"
  press_each(tab, "backspace 1 1 0")
  expect marked(tab) == "1 10"
}

test "a 1 and a figure are one number if it's allowed, if either isn't, or with the pencil off" {
  tab = open_tab("/?stone=lintel-1")
  tab.click(face("Turtle total, twenties"))
  press_each(tab, "p 1 3")
  expect marked(tab) == "13"
  tab.visit("/?stone=step-1")
  press_each(tab, "p 1 5")
  expect tab.has_text(css(".refusal"), "15 needs") and marked(tab) == ""
  press_each(tab, "p up 1 3")
  expect tab.has_text(css(".refusal"), "13 needs")
  expect reading(tab, "Heron total, twenties") == "worn"
}

test "where 13 is allowed too, 1 and 3 are marked the other way round, or with a pause" {
  tab = open_tab("/?stone=lintel-1")
  tab.click(face("Turtle total, twenties"))
  press_each(tab, "p 3 1")
  expect marked(tab) == "1 3"
  press_each(tab, "backspace 1")
  wait(2100ms)
  tab.press("3")
  expect marked(tab) == "1 3"
}

test "switching the pencil ends a half-typed number" {
  tab = open_tab("/")
  press_each(tab, "up p 1 p 0")
  expect reading(tab, "Heron total, twenties") == "0"
  tab.press("backspace")
  expect marked(tab) == "1"
  press_each(tab, "1 p 0")
  expect reading(tab, "Heron total, twenties") == "1" and tab.has_text(css(".refusal"), "erase it")
}

test "with the pencil on a recarved digit, no second figure is asked for, and a clash is explained" {
  tab = open_tab("/")
  carve(tab, "Heron total, twenties", 3)
  press_each(tab, "p 1")
  expect chisel_says(tab) == "To pencil this digit, erase it first."
  tab.press("5")
  expect chisel_says(tab) == "To pencil this digit, erase it first."
  expect reading(tab, "Heron total, twenties") == "3"
  press_each(tab, "4 p")
  expect chisel_says(tab) == "What survives allows 0–10."
  carve(tab, "Heron total, ones", 6)
  press_each(tab, "p 1 5")
  expect chisel_says(tab).starts_with("15 needs") and reading(tab, "Heron total, ones") == "6"
}

// A worn digit, and what the stone allows there.
data Sample { slug: Text, label: Text, allowed: List<Int> }

fn up_to(highest: Int) -> List<Int> { List.filled_by(highest + 1, digit => digit) }

const samples: List<Sample> = [
  Sample { slug: "lintel-1", label: "Heron total, ones", allowed: [1, 3] },
  Sample { slug: "lintel-1", label: "Turtle jade, ones", allowed: [10, 11, 12, 13] },
  Sample { slug: "lintel-1", label: "Turtle total, twenties", allowed: up_to(15) },
  Sample { slug: "step-1", label: "Heron total, ones", allowed: [5, 6, 7, 8] },
  Sample { slug: "step-1", label: "Heron total, twenties", allowed: up_to(10) },
]

fn Sample.open_with_pencil(self) -> BrowserTab {
  tab = open_tab("/?stone={@slug}")
  tab.click(face(@label))
  tab.press("p")
  tab
}

test "the pencil never refuses figures that are each allowed, however soon one follows a 1" {
  set_time_limit(120s)
  with_one = samples.filter(sample => sample.allowed.has(1))
  sample = with_one[each(0..with_one.size)]
  tab = sample.open_with_pencil()
  for figure in sample.allowed.filter(digit => digit <= 9) {
    press_each(tab, "backspace 1 {figure}")
    expect tab.count(css(".refusal")) == 0 and reading(tab, sample.label).starts_with("worn")
  }
}

// A plain model of the numbers that the pencil reads in a run of figures.
fn numbers_in(figures: [Int], allowed: [Int]) -> List<Int> {
  match figures {
    [] => []
    [1, next, ..] if not (allowed.has(1) and allowed.has(next) and not allowed.has(10 + next)) =>
      [10 + next] + numbers_in(figures[2..], allowed)
    [first, ..] => [first] + numbers_in(figures[1..], allowed)
  }
}

test "any run of pencilled figures agrees with a plain model, and so does undoing it" {
  set_time_limit(120s)
  sample = samples[each(0..samples.size)]
  allowed = sample.allowed

  // Each gap is short enough to join two figures, though two of the longer ones aren't.
  (gap, seed) = each((0ms, 1), (1500ms, 2))
  var rng = random.new(seed)
  figures = List.filled_by(40, _ => [1, 1, 1, 0, 3, rng.below(10)][rng.below(6)])
  tab = sample.open_with_pencil()
  for figure in figures {
    wait(gap)
    tab.press("{figure}")
  }

  var moves = numbers_in(figures, allowed).filter(number => allowed.has(number))
  loop {
    marks = allowed.filter(digit => moves.count(number => number == digit) % 2 == 1)
    expect marked(tab) == marks.map(mark => "{mark}").join(" ")
    expect reading(tab, sample.label).starts_with("worn")
    expect tab.is_disabled("Undo") == moves.is_empty()
    if moves.pop() is none { break }
    tab.click("Undo")
  }
}
