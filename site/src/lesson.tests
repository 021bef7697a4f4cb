import test_tabs { BrowserTab, css, open_tab }

with test_tabs

fn open_lesson(page: Int) -> BrowserTab {
  tab = open_tab("/")
  tab.click("New here? Take the lesson")
  for _ in 1..page { tab.click("Next") }
  tab
}

fn reply(tab: BrowserTab) -> Text { tab.texts(css("dialog [role=status]")).join("") }

test "dots and bars build a digit, which stops at nineteen" {
  tab = open_lesson(1)
  expect tab.count(css("dialog .shell-outline")) == 1
  for _ in 0..8 { tab.click("Add a dot") }
  tab.click("Add a bar")
  expect reply(tab) == "Yes: two bars and three dots."
  expect (tab.count(css("dialog .bar")), tab.count(css("dialog .dot"))) == (2, 3)
  tab.click("Add a bar")
  tab.click("Add a dot")
  expect tab.is_visible("= 19") and tab.is_disabled("Add a dot") and tab.is_disabled("Add a bar")
}

test "each question has one right answer, and explains the others" {
  (page, right, wrong) =
    each((2, 47, [9, 27][..]), (3, 3, [13, 23][..]), (4, 8, [3, 7, 13][..]), (5, 6, [8][..]))
  tab = open_lesson(page)
  expect reply(tab) == ""
  for choice in wrong {
    tab.click(css("dialog button", text: "{choice}"))
    expect reply(tab) != "" and not reply(tab).starts_with("Yes")
  }

  tab.click(css("dialog button", text: "{right}"))
  expect reply(tab).starts_with("Yes") and tab.count(css("dialog .right")) == 1
}

test "the lesson ends at the stone, and starts from its first page the next time" {
  tab = open_lesson(5)
  tab.click("Start carving")
  expect tab.count(css("dialog")) == 0
  tab.click("Lesson")
  expect tab.is_visible("Lesson, 1 of 5") and tab.is_disabled("Back")
}

test "the last page mentions the pencil" {
  expect open_lesson(5).has_text(css("dialog"), "Use the pencil to mark")
}
