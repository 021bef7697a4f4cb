import test_tabs { BrowserTab, css, open_tab }
import ./playing { carve_all_but_the_last, restore_step_1 }

with test_tabs

const heading = "The stone speaks again"

fn restore_by_hints(tab: BrowserTab) {
  while not tab.is_visible(heading) { tab.click(css(".advice button")) }
}

test "a full stone isn't restored until its sums are exact, and then it's read out" {
  tab = open_tab("/")
  carve_all_but_the_last(tab)
  tab.click("Carve 4")
  expect tab.is_visible("6 of 6 recarved") and not tab.is_visible(heading)
  expect tab.count(css(".seal .wrong")) == 2 and tab.count(css(".seal .exact")) == 4
  tab.click("Carve 2")
  expect tab.is_visible(heading) and tab.count(css(".monument button")) == 0
  expect tab.texts(css("blockquote p")) == [
    "The town of the Heron sent 14 loads of cacao and 11 of jade, 25 in all.",
    "The town of the Turtle sent 12 loads of cacao and 9 of jade, 21 in all.",
    "So 46 loads were laid before this stone, and not one went uncounted.",
  ]
}

test "a restored stone is counted once, and leads on to the next" {
  tab = open_tab("/")
  restore_step_1(tab)
  tab.click("Undo")
  expect tab.texts(css("[role=tab] small"))[0] == "gentle"
  tab.click("Redo")
  expect tab.texts(css("[role=tab] small")) == ["gentle · 1 done", "fair", "hard", "fiendish"]
  tab.click("On to Lintel 1")
  tab.click(css("[role=tab]", showing: "Step"))
  expect tab.is_visible("Step 2")
  tab.click("Previous stone")
  expect tab.is_visible(heading) and tab.is_visible("On to Step 2")
}

test "the largest stone can be finished by hints alone" {
  set_time_limit(120s)
  tab = open_tab("/?stone=stela-1")
  while not tab.is_visible(heading) {
    tab.click("Hint")
    expect tab.count(css(".hinted")) == 1
    tab.click("Show me")
    tab.click("Write it in")
  }

  expect tab.count(css(".seal .exact")) == 8
}

test "a stone with three columns and three places is read out in full" {
  tab = open_tab("/?stone=altar-1")
  restore_by_hints(tab)
  expect tab.texts(css("blockquote p")) == [
    "The town of the Heron sent 179 loads of cacao, 191 of jade and 294 of plumes, 664 in all.",
    "The town of the Turtle sent 367 loads of cacao, 32 of jade and 209 of plumes, 608 in all.",
    "So 1,272 loads were laid before this stone, and not one went uncounted.",
  ]
}

test "a grade's last stone leads on only to the next grade, and the last of all leads nowhere" {
  set_time_limit(120s)
  (slug, buttons) = each<(Text, List<Text>)>(("step-7999", ["On to Lintel 1"]), ("stela-7999", []))
  tab = open_tab("/?stone={slug}")
  restore_by_hints(tab)
  expect tab.texts(css(".inscription button")) == buttons
}
