import test_tabs { css, open_tab }

test "the page has its name" with test_tabs {
  expect open_tab("/").texts(css("h1")) == ["The Worn Number Stone"]
}

test "every grade fits a phone, a tablet and a laptop, with the chisel in view" with test_tabs {
  set_time_limit(120s)
  tab = open_tab("/")
  for (width, height) in [(360, 740), (820, 1100), (1080, 720), (1366, 768)] {
    tab.resize(width, height)
    for grade in ["step", "lintel", "altar", "stela"] {
      tab.visit("/?stone={grade}-1")
      expect not tab.overflows_horizontally(css("html"))
      chisel = tab.bounding_box(css(".chisel"))
      expect chisel.y + chisel.height <= F64(height)
    }
  }
}

test "pressing things at random never breaks the page" with test_tabs {
  set_time_limit(120s)
  tab = open_tab(each("/", "/?stone=altar-3"))
  tab.run_random_steps(50)
}

test "a newcomer's toolbar fits the narrowest phone" with test_tabs {
  tab = open_tab("/")
  tab.resize(320, 568)
  button = tab.bounding_box("Start over")
  expect button.x + button.width <= 320.0
}
