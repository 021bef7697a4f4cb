import test_tabs { css, open_tab }

test "the page has its name" with test_tabs {
  expect open_tab("/").texts(css("h1")) == ["The Worn Number Stone"]
}
