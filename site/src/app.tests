import test_tabs { css, open_tab }

with test_tabs

test "the outline sums up the results" {
  tab = open_tab("/")
  expect tab.texts(css("nav a"))[..3]
    == ["4 warnings", "11 breakpoints", "Images at 210, 370, 573, 840 waste 20.6%"]

  tab.type("Widest", "400")
  expect tab.texts(css("nav a"))[..2] == ["1 warning", "1 breakpoint"]
}

test "the page fits a small phone, with the most columns and images" {
  tab = open_tab("/")
  tab.resize(320, 640)
  expect not tab.overflows_horizontally(css("html"))

  for (label, text) in [("Minimum card width", "40"), ("Most columns", "40"), ("Widest", "7680")] {
    tab.type(label, text)
  }

  tab.click(css(".budget:nth-child(8)"))
  expect not tab.overflows_horizontally(css("html"))
}

test "the sketch stays put while the cursor moves" {
  tab = open_tab("/")
  for width in [360, 700, 1100, 1440] {
    tab.resize(width, 900)
    tab.press_in("Card width by screen width", "home")
    before = tab.bounding_box(css(".stage > header")).height
    tab.press_in("Card width by screen width", "end")
    expect tab.bounding_box(css(".stage > header")).height == before
  }
}

test "no clicks or keys make it panic" {
  set_time_limit(120s)
  open_tab("/").run_random_steps(150)
}
