import test_tabs { css, open_tab }

with test_tabs

test "the address names the stone, and Back returns to the one before" {
  tab = open_tab("/")
  expect tab.address() == "/?stone=step-1" and tab.is_disabled("Previous stone")
  tab.click("Next stone")
  expect tab.address() == "/?stone=step-2" and tab.is_visible("Step 2")
  tab.click(css("[role=tab]", showing: "Stela"))
  expect tab.is_visible("Stela 1") and tab.count(css(".monument .numeral")) == 16
  tab.back()
  expect tab.is_visible("Step 2") and tab.count(css(".monument .numeral")) == 9
}

test "a link opens its stone, and a bad one opens the last that was played" {
  tab = open_tab("/?stone=altar-7999")
  expect tab.is_visible("Altar 7999") and tab.is_disabled("Next stone")
  tab.visit("/?stone=altar-0")
  expect tab.is_visible("Altar 7999") and tab.address() == "/?stone=altar-7999"
}
