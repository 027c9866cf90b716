import test_tabs { css, open_tab }
import ./rules/designs { busiest, shop }
import ./views/steps { Results, choose_tier, open_design, results }

with test_tabs

test "the outline sums up the results" {
  tab = open_tab("/")
  expect results(tab) == Results {
    warnings: "4 warnings",
    breakpoints: "11 breakpoints",
    images: "Images at 210, 370, 573, 840 waste 20.6%",
  }

  tab.type("Widest", "400")
  expect results(tab).warnings == "1 warning" and results(tab).breakpoints == "1 breakpoint"
}

test "the page fits a small phone, with the most columns and images" {
  tab = open_tab("/")
  tab.resize(320, 640)
  expect not tab.overflows_horizontally(css("html"))

  for (label, text) in [("Minimum card width", "40"), ("Most columns", "40"), ("Widest", "7680")] {
    tab.type(label, text)
  }

  tab.click(css(".budget:nth-child(8)"))
  expect not tab.overflows_horizontally(css("html"))
}

test "it fits one with the most tiers too, and says which is shown and which is being edited" {
  tab = open_design(busiest)
  tab.resize(320, 640)
  choose_tier(tab, 4)
  tab.press_in("Card width by screen width", "home")
  expect not tab.overflows_horizontally(css("html"))
  expect tab.texts(css("#shown-tier")) == ["Showing tier 1 You're editing tier 4."]
  expect tab.texts(css("#editing > *"))
    == ["Editing tier 4, 6100–7680 px", "The sketch shows tier 1."]
}

test "the sketch stays put while the cursor moves" {
  tab = open_tab("/")
  for width in [360, 700, 1100, 1440] {
    tab.resize(width, 900)
    tab.press_in("Card width by screen width", "home")
    before = tab.bounding_box(css(".stage > header")).height
    tab.press_in("Card width by screen width", "end")
    expect tab.bounding_box(css(".stage > header")).height == before
  }
}

test "no clicks or keys make it panic" {
  set_time_limit(120s)
  open_tab("/").run_random_steps(150)
}

test "nor do they in a design with tiers" {
  set_time_limit(120s)
  open_design(shop).run_random_steps(150)
}
