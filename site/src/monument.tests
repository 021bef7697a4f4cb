import test_tabs { css, open_tab }
import ./playing { reading }

with test_tabs

test "whole digits are drawn with their own dots, bars and shells" {
  (name, digit, dots, bars, shells) = each(
    ("Heron cacao, ones", "14", 4, 2, 0),
    ("Heron jade, ones", "11", 1, 2, 0),
    ("Cacao total, twenties", "1", 1, 0, 0),
    ("Jade total, ones", "0", 0, 0, 1),
  )

  tab = open_tab("/")
  expect reading(tab, name) == digit
  drawn =
    ["dot", "bar", "shell-mark"].map(mark => tab.count(css("[aria-label^='{name}:'] .{mark}")))
  expect drawn == [dots, bars, shells]
}

test "worn digits have scars, and don't say what they were" {
  tab = open_tab("/")
  expect tab.count(css(".monument .scar")) == 6 and tab.count(css(".monument button")) == 6
  expect reading(tab, "Grand total, twenties") == "worn"
}

test "the rows, columns and places are labeled" {
  tab = open_tab("/?stone=stela-1")
  expect tab.texts(css(".town")) == ["Heron", "Turtle", "Rabbit", "Totals"]
  expect tab.texts(css(".headings .label")) == ["Cacao", "Jade", "Plumes", "Totals"]
  expect tab.texts(css(".totals .place-values span")) == ["×400", "×20", "×1"]
}
