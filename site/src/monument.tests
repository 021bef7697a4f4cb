import test_tabs { css, open_tab }
import ./playing { carve, face, pencil, press_each, reading }

with test_tabs

test "whole digits are drawn with their own dots, bars and shells" {
  (name, digit, dots, bars, shells) = each(
    ("Heron cacao, ones", "14", 4, 2, 0),
    ("Heron jade, ones", "11", 1, 2, 0),
    ("Cacao total, twenties", "1", 1, 0, 0),
    ("Jade total, ones", "0", 0, 0, 1),
  )

  tab = open_tab("/")
  expect reading(tab, name) == digit
  drawn =
    ["dot", "bar", "shell-mark"].map(mark => tab.count(css("[aria-label^='{name}:'] .{mark}")))
  expect drawn == [dots, bars, shells]
}

test "worn digits have scars, and don't say what they were" {
  tab = open_tab("/")
  expect tab.count(css(".monument .scar")) == 6 and tab.count(css(".monument button")) == 6
  expect reading(tab, "Grand total, twenties") == "worn"
}

test "a scrap of bar is long and lies over its scar, on the stone and in the close-up" {
  set_time_limit(120s)
  tab = open_tab("/")
  tab.resize(each(1280, 390), 800)
  for (slug, name, allowed, mark) in [
    ("step-18", "Heron total, ones", "5–10", "bar"),
    ("stela-1", "Heron total, twenties", "5–11 or 13", "bar"),
    ("lintel-1", "Heron total, ones", "1 or 3", "dot"),
  ] {
    tab.visit("/?stone={slug}")
    tab.click(face(name))
    expect tab.is_visible("What survives allows {allowed}.")
    for picture in [".close-up", ".worn[aria-pressed=true]"] {
      expect tab.count(css("{picture} .bar, {picture} .dot")) == 1
      box = tab.bounding_box(css("{picture} .scar ~ g .{mark}"))
      expect if mark == "bar" { box.width > 2.4 * box.height } else { box.width < 1.1 * box.height }
    }
  }
}

test "on every grade, no scar covers a bar or a dot, and every bar is much longer than a dot" {
  set_time_limit(120s)
  tab = open_tab("/")
  tab.resize(390, 800)
  grade = each("step", "lintel", "altar", "stela")
  for number in 1..=4 {
    tab.visit("/?stone={grade}-{number}")
    scarred = ".monument .glyph:has(.scar)"
    marks = tab.count(css("{scarred} .bar, {scarred} .dot"))
    expect marks > 0
      and tab.count(css(".monument .scar ~ g .bar, .monument .scar ~ g .dot")) == marks
    dot = tab.bounding_boxes(css(".monument .dot"))[0]
    expect tab.bounding_boxes(css(".monument .bar")).all(bar => bar.width > 1.7 * dot.width)
  }
}

test "the rows, columns and places are labeled" {
  tab = open_tab("/?stone=stela-1")
  expect tab.texts(css(".town")) == ["Heron", "Turtle", "Rabbit", "Totals"]
  expect tab.texts(css(".headings .label")) == ["Cacao", "Jade", "Plumes", "Totals"]
  expect tab.texts(css(".totals .place-values span")) == ["×400", "×20", "×1"]
}

test "the stone shows up to three marks in figures, a pencil sign for more, and none if carved" {
  tab = open_tab("/")
  pencil(tab, "Heron total, twenties", "7 1 0 0")
  expect tab.texts(css(".slip")) == ["0,7,10"] and tab.count(css(".slip svg")) == 0
  expect reading(tab, "Heron total, twenties") == "worn, pencilled 0, 7 or 10"
  expect tab.count(css(".monument .scar")) == 6 and tab.count(css(".monument .recarved")) == 0
  pencil(tab, "Heron total, twenties", "8")
  expect tab.texts(css(".slip")) == [""] and tab.count(css(".slip svg")) == 1
  expect reading(tab, "Heron total, twenties") == "worn, pencilled 0, 7, 8 or 10"
  carve(tab, "Heron total, twenties", 1)
  expect tab.count(css(".slip")) == 0 and reading(tab, "Heron total, twenties") == "1"
  press_each(tab, "backspace p a")
  expect tab.count(css(".slip svg")) == 1
  expect reading(tab, "Heron total, twenties") == "worn, pencilled 0–10"
}

test "the widest marks stay within their face, and cover none of its patches" {
  set_time_limit(120s)
  name = "Heron plumes, twenties"
  tab = open_tab("/?stone=stela-1")
  pencil(tab, name, "1 0 1 6 1 8")
  expect tab.texts(css(".slip")) == ["10,16,18"]
  for (width, height) in [(320, 568), (568, 320), (390, 800), (1366, 768)] {
    tab.resize(width, height)
    (whole, slip) = (tab.bounding_box(face(name)), tab.bounding_box(css(".slip")))
    expect slip.x >= whole.x and slip.x + slip.width <= whole.x + whole.width and slip.y >= whole.y

    // The patches lie 7 of the drawing's 74 units in from its top and its bottom.
    drawing = tab.bounding_box(css(".slip + .glyph"))
    margin = drawing.height * 7.0 / 74.0
    expect slip.y + slip.height <= drawing.y + margin
    expect drawing.y + drawing.height - margin <= whole.y + whole.height
  }
}
