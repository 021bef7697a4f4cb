import test_tabs { css, open_tab }
import ./playing { face, reading }

with test_tabs

test "whole digits are drawn with their own dots, bars and shells" {
  (name, digit, dots, bars, shells) = each(
    ("Heron cacao, ones", "14", 4, 2, 0),
    ("Heron jade, ones", "11", 1, 2, 0),
    ("Cacao total, twenties", "1", 1, 0, 0),
    ("Jade total, ones", "0", 0, 0, 1),
  )

  tab = open_tab("/")
  expect reading(tab, name) == digit
  drawn =
    ["dot", "bar", "shell-outline"].map(motif => tab.count(css("[aria-label^='{name}:'] .{motif}")))
  expect drawn == [dots, bars, shells]
}

test "worn digits have scars, and don't say what they were" {
  tab = open_tab("/")
  expect tab.count(css(".monument .scar")) == 6 and tab.count(css(".monument button")) == 6
  expect reading(tab, "Grand total, twenties") == "worn"
}

test "a scrap of bar is long and lies over its scar, on the stone and in the close-up" {
  set_time_limit(120s)
  tab = open_tab("/")
  tab.resize(each(1280, 390), 800)
  for (slug, name, allowed, motif) in [
    ("step-18", "Heron total, ones", "5–10", "bar"),
    ("stela-1", "Heron total, twenties", "5–11 or 13", "bar"),
    ("lintel-1", "Heron total, ones", "1 or 3", "dot"),
  ] {
    tab.visit("/?stone={slug}")
    tab.click(face(name))
    expect tab.is_visible("What survives allows {allowed}.")
    for picture in [".close-up", ".worn[aria-pressed=true]"] {
      expect tab.count(css("{picture} .bar, {picture} .dot")) == 1
      box = tab.bounding_box(css("{picture} .scar ~ g .{motif}"))
      expect if motif == "bar" {
        box.width > 2.4 * box.height
      } else {
        box.width < 1.1 * box.height
      }
    }
  }
}

test "on every grade, no scar covers a bar or a dot, and every bar is much longer than a dot" {
  set_time_limit(120s)
  tab = open_tab("/")
  tab.resize(390, 800)
  grade = each("step", "lintel", "altar", "stela")
  for number in 1..=4 {
    tab.visit("/?stone={grade}-{number}")
    scarred = ".monument .glyph:has(.scar)"
    motifs = tab.count(css("{scarred} .bar, {scarred} .dot"))
    expect motifs > 0
      and tab.count(css(".monument .scar ~ g .bar, .monument .scar ~ g .dot")) == motifs
    dot = tab.bounding_boxes(css(".monument .dot"))[0]
    expect tab.bounding_boxes(css(".monument .bar")).all(bar => bar.width > 1.7 * dot.width)
  }
}

test "the rows, columns and places are labeled" {
  tab = open_tab("/?stone=stela-1")
  expect tab.texts(css(".town")) == ["Heron", "Turtle", "Rabbit", "Totals"]
  expect tab.texts(css(".headings .label")) == ["Cacao", "Jade", "Plumes", "Totals"]
  expect tab.texts(css(".totals .place-values span")) == ["×400", "×20", "×1"]
}
