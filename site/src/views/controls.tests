import test_tabs { css, open_tab, role }
import ./steps { go_to }

with test_tabs

test "each field changes its own part of the design" {
  tab = open_tab("/")
  for (label, text) in [
    ("Minimum card width", "200"), ("Maximum card width", "240"), ("Gap", "10"),
    ("Side margins", "30"), ("Sidebar width", "300"), ("Appears at", "1200"),
    ("Most columns", "4"), ("Products", "7"), ("Narrowest", "400"), ("Widest", "1500"),
  ] {
    tab.type(label, text)
  }

  expect tab.texts(css(".sum"))
    == ["100 margin + 300 sidebar + 4 × 240 card + 4 × 10 gap + 100 margin = 1500 px"]
  expect tab.count(css(".product")) == 7

  go_to(tab, 1199)
  expect tab.texts(css(".sum")) == ["104 margin + 4 × 240 card + 3 × 10 gap + 105 margin = 1199 px"]
  go_to(tab, 470)
  expect tab.texts(css(".sum")) == ["30 margin + 2 × 200 card + 1 × 10 gap + 30 margin = 470 px"]
  go_to(tab, 1)
  expect tab.value("Screen width") == "400"
}

test "a slider and the arrow keys change the number" {
  tab = open_tab("/")
  tab.type("Gap slider", "30")
  tab.press_in("Gap", "up")
  expect tab.value("Gap") == "31" and tab.value("Gap slider") == "31"
  expect tab.texts(css("#readout")) == ["6 columns of 187 px"]
}

test "an entry that isn't a number is marked, and the design is kept" {
  tab = open_tab("/")
  tab.type("Gap", "wide")
  expect tab.texts(css(".field small"))
    == ["Enter a whole number from 0 to 500. The page is still using 16."]
  expect tab.value("Gap") == "wide" and tab.texts(css("#readout")) == ["7 columns of 170 px"]

  tab.type("Gap", "0")
  expect tab.count(css(".field small")) == 0
    and tab.texts(css("#readout")) == ["8 columns of 163 px"]
}

test "a conflict is explained, and can be mended from the other field" {
  tab = open_tab("/")
  tab.type("Minimum card width", "300")
  expect tab.has_text(
    css(".conflict"),
    "The minimum card width, 300 px, is over the maximum, 280 px.",
  )
  expect tab.texts(css("#readout")) == ["7 columns of 170 px"]

  tab.type("Maximum card width", "400")
  expect tab.count(css(".conflict")) == 0 and tab.texts(css("#readout")) == ["4 columns of 311 px"]
}

test "a conflict can be given up" {
  tab = open_tab("/")
  tab.type("Sidebar width", "1000")
  expect tab.has_text(
    css(".conflict"),
    "On a screen of 1024 px, the sidebar and margins leave no room",
  )
  tab.click("Go back to it")
  expect tab.value("Sidebar width") == "260" and tab.count(css(".conflict")) == 0
}

test "the sidebar can be switched off and on" {
  tab = open_tab("/")
  tab.click(role(:switch, "Sidebar"))
  expect tab.texts(css("#readout")) == ["9 columns of 160 px"] and not tab.is_visible("Appears at")
  tab.click(role(:switch, "Sidebar"))
  expect tab.texts(css("#readout")) == ["7 columns of 170 px"] and tab.is_visible("Appears at")
}

test "a number that's too large leaves none of its first digits in the design" {
  tab = open_tab("/")
  tab.type("Side margins", "1000")
  expect tab.has_text(css(".field small"), "The page is still using 16.")
  expect tab.texts(css("#readout")) == ["7 columns of 170 px"]
}

test "a field isn't tidied until it's left" {
  tab = open_tab("/")
  tab.type("Gap", "020 px")
  expect tab.value("Gap") == "020 px"
  tab.press("tab")
  expect tab.value("Gap") == "20"
}
