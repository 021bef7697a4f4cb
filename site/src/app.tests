import test_tabs { BrowserTab, css, open_blank_tab, open_tab }
import ./forged_saves { forge_save }
import ./playing {
  Screen, chisel_says, face, numerals, press_each, reading, restore_step_1, seal, selected_name,
}
import ./progress { Record }

test "the page has its name" with test_tabs {
  expect open_tab("/").texts(css("h1")) == ["The Worn Number Stone"]
}

test "the README's first digit plays as it says" with test_tabs {
  tab = open_tab("/")
  expect tab.is_visible("Step 1") and selected_name(tab) == "Heron total, ones"
  expect numerals(tab, "Heron row") == ["14", "11", "?"] and tab.count(css(".close-up .bar")) == 2
  expect chisel_says(tab) == "What survives allows 5–8."
  tab.press("5")
  expect tab.is_visible("1 of 6 recarved")
  press_each(tab, "up 1")
  expect seal(tab, "Heron row") == "The Heron row adds up" and tab.is_visible("2 of 6 recarved")
}

test "every grade fits a phone, a tablet and a laptop, with the chisel in view" with test_tabs {
  set_time_limit(120s)
  tab = open_tab("/")
  for (width, height) in [(320, 568), (360, 740), (820, 1100), (1080, 720), (1366, 768)] {
    tab.resize(width, height)
    for grade in ["step", "lintel", "altar", "stela"] {
      tab.visit("/?stone={grade}-1")
      expect not tab.overflows_horizontally(css("html"))
      chisel = tab.bounding_box(css(".chisel"))
      expect chisel.y + chisel.height <= F64(height)
    }
  }
}

test "pressing things at random never breaks the page" with test_tabs {
  set_time_limit(120s)
  tab = open_tab(each("/", "/?stone=altar-3"))
  tab.run_random_steps(50)
}

test "a newcomer's toolbar fits the narrowest phone" with test_tabs {
  tab = open_tab("/")
  tab.resize(320, 568)
  button = tab.bounding_box("Start over")
  expect button.x + button.width <= 320.0
}

test "no page of the lesson, and no ending, is wider than its screen" with test_tabs {
  set_time_limit(120s)
  tab = open_tab("/")
  tab.resize(each(320, 340, 360, 480, 820), 740)
  tab.click("New here? Take the lesson")
  for page in 1..=5 {
    expect not tab.overflows_horizontally(css("dialog"))

    // An answer adds to the picture, or to the reply.
    tab.click(css("dialog .row > :first-child"))
    expect not tab.overflows_horizontally(css("dialog"))
    tab.click(if page < 5 { "Next" } else { "Start carving" })
  }

  restore_step_1(tab)
  expect tab.is_visible("On to Step 2") and not tab.overflows_horizontally(css("html"))
}

// Nothing at the dialog's top has been scrolled out of it, or is out of the window.
fn expect_dialog_at_top(tab: BrowserTab, screen: Screen) {
  first = css("dialog > :first-child")
  expect tab.bounding_box(first).y > tab.bounding_box(css("dialog")).y
  expect screen.shows(tab, first) and screen.shows(tab, css("dialog h2"))
}

// Goes through the lesson by Next, and returns by Back. Reaching a button scrolls down to it.
fn expect_lesson_pages_at_top(tab: BrowserTab, screen: Screen, press: fn(Str)) {
  for turn, page in [2, 3, 4, 5, 4, 3, 2, 1] {
    tab.scroll_by(css("dialog"), 0.0, 2000.0)
    press(if turn < 4 { "Next" } else { "Back" })
    expect tab.is_visible("Lesson, {page} of 5")
    expect_dialog_at_top(tab, screen)
  }
}

test "each page of the lesson opens at its top on a phone held sideways, by press or by key"
    with test_tabs {
  set_time_limit(120s)
  screen = Screen { width: 667, height: 375 }
  key: Str? = each(none, "enter", "space")
  tab = open_tab("/")
  tab.resize(screen.width, screen.height)
  tab.click("New here? Take the lesson")
  expect_dialog_at_top(tab, screen)
  expect_lesson_pages_at_top(tab, screen, button => {
    if key is some(name) { tab.press_in(button, name) } else { tab.click(button) }
  })
}

test "every dialog opens at its top in any window, each time, and its keys work" with test_tabs {
  set_time_limit(120s)

  // The first two are a laptop at 400% and at 300% zoom.
  (width, height) = each((320, 170), (455, 230), (320, 568), (1366, 650))
  screen = Screen { width, height }
  tab = open_tab("/")
  tab.resize(width, height)
  tab.press("5")
  for opener in ["Lesson", "Start over", "Keys"] {
    for closer in ["enter", "escape"] {
      if opener == "Keys" { tab.press("?") } else { tab.press_in(opener, "enter") }
      expect_dialog_at_top(tab, screen)
      if opener == "Lesson" and closer == "escape" {
        expect_lesson_pages_at_top(tab, screen, button => tab.press_in(button, "enter"))
      }

      tab.scroll_by(css("dialog"), 0.0, 2000.0)
      press_each(tab, "7 {closer}")
      expect tab.count(css("dialog")) == 0 and reading(tab, "Heron total, ones") == "5"
    }
  }
}

const heron_row = ".headings + .tier"

// This part of the page and all twenty carvings are in view, and the chisel covers nothing.
fn expect_beside_chisel(tab: BrowserTab, screen: Screen, part: Str) {
  expect screen.shows(tab, css(part))
  expect tab.count(css(".candidate")) == 20 and screen.shows(tab, css(".candidate"))
  chisel = tab.bounding_box(css(".chisel"))
  expect not tab.bounding_boxes(css(".monument, .notebook")).any(box => box.overlaps(chisel))
  expect not tab.overflows_horizontally(css("html"))
}

test "a phone held sideways shows the stone beside the chisel" with test_tabs {
  set_time_limit(120s)
  screen = each(Screen { width: 800, height: 390 }, Screen { width: 667, height: 375 })
  tab = open_tab("/")
  tab.resize(screen.width, screen.height)
  for slug in ["altar-3", "stela-1"] {
    tab.visit("/?stone={slug}")
    expect_beside_chisel(tab, screen, heron_row)
    tab.click(face("Grand total, four-hundreds"))
    expect_beside_chisel(tab, screen, ".totals .worn[aria-pressed=true]")
  }
}

test "on any phone held sideways, every grade keeps the chisel beside it all the way down"
    with test_tabs {
  set_time_limit(120s)
  (width, height) = each((568, 320), (667, 375), (800, 390), (932, 430))
  screen = Screen { width, height }
  tab = open_tab("/")
  tab.resize(width, height)
  for grade in ["step", "lintel", "altar", "stela"] {
    tab.visit("/?stone={grade}-1")
    expect_beside_chisel(tab, screen, heron_row)
    for _ in 0..6 {
      tab.scroll_by(css(".chisel"), 0.0, 200.0)
      expect_beside_chisel(tab, screen, ".chisel")
    }

    expect_beside_chisel(tab, screen, ".advice button")
  }
}

test "on a phone held sideways, a stone opens at its top however it's reached" with test_tabs {
  set_time_limit(120s)
  screen = Screen { width: 667, height: 375 }
  tab = open_tab("/")
  tab.resize(screen.width, screen.height)
  restore_step_1(tab)
  expect screen.shows(tab, css(".inscription h2")) and not tab.overflows_horizontally(css("html"))
  tab.click("On to Lintel 1")
  expect_beside_chisel(tab, screen, heron_row)
  tab.click("Next stone")
  expect_beside_chisel(tab, screen, heron_row)
  tab.click("Hint")
  tab.back()
  expect tab.is_visible("Lintel 1") and screen.shows(tab, css("h1"))
  expect_beside_chisel(tab, screen, heron_row)
  tab.click("Hint")
  tab.reload()
  expect_beside_chisel(tab, screen, heron_row)
}

test "a finger's larger buttons, and stones done in every grade, still fit a phone held sideways"
    with test_tabs {
  set_time_limit(120s)
  screen = each(Screen { width: 568, height: 320 }, Screen { width: 667, height: 375 })
  tab = open_blank_tab()
  tab.add_touch_screen()
  tab.resize(screen.width, screen.height)
  var done = List<(Text, Record)>()
  for grade in ["step", "lintel", "altar", "stela"] {
    for number in 10..22 {
      done.push(("{grade}-{number}", Record { is_restored: true }))
    }
  }

  forge_save(tab, done)
  tab.visit("/?stone=stela-1")
  expect tab.is_visible("fiendish · 12 done") and screen.shows(tab, css("[role=tab]"))
  expect_beside_chisel(tab, screen, heron_row)
}
