import test_tabs { BrowserTab, css, open_tab }
import ../rules/designs { shop }
import ./steps { choose_tier, enter, open_design }

with test_tabs

const warning_parts = "#warnings li :is(b, .widths, small)"

test "each warning says what happens, and at which widths" {
  tab = open_tab("/")
  expect tab.is_visible("All 2,241 widths from 320 to 2560 px were checked.")
  expect tab.texts(css(warning_parts)) == [
    "Half-empty last row",
    "1496–1667 px",
    "The last row has 3 of its 7 cards.",
    "Half-empty last row",
    "2012–2560 px",
    "The last row has 4 of its 10 cards.",
    "The sidebar takes a column",
    "1024–1151 px",
    "The grid drops from 5 columns to 4 as the sidebar appears.",
    "Cards at the maximum",
    "320–359 px",
    "The margins take up the slack, and reach 40 px.",
  ]
}

test "a sidebar that squeezes the cards is reported" {
  tab = open_tab("/")
  for (label, text) in [("Narrowest", "360"), ("Widest", "1100"), ("Sidebar width", "900")] {
    tab.type(label, text)
  }

  expect tab.texts(css(warning_parts)) == [
    "Cards under the minimum",
    "1024–1100 px",
    "Even one card doesn't fit, so it shrinks as far as 76 px.",
    "The sidebar takes 4 columns",
    "1024–1100 px",
    "The grid drops from 5 columns to 1 as the sidebar appears.",
  ]
}

test "a warning takes the cursor to where it begins" {
  tab = open_tab("/")
  tab.click(css("#warnings li:nth-child(3) button"))
  expect tab.value("Screen width") == "1024"
  expect tab.texts(css("#warnings .current b")) == ["The sidebar takes a column"]
}

test "an offered number of products clears the half-empty rows" {
  tab = open_tab("/")
  for (label, text) in [
    ("Narrowest", "360"), ("Most columns", "4"), ("Widest", "1400"), ("Products", "15"),
  ] {
    tab.type(label, text)
  }

  expect tab.texts(css(".remedies button")) == ["12 products", "20 products", "At most 1 column"]
  tab.click("20 products")
  expect tab.value("Products") == "20" and tab.is_visible("Nothing to warn of at any width.")
  expect tab.count(css(".half-empty-mark")) == 0
}

test "the chart is hatched over the widths that have a half-empty row" {
  tab = open_tab("/")
  chart = tab.bounding_box("Card width by screen width")
  marks = tab.bounding_boxes(css(".half-empty-mark"))
  expect marks
      .flat_map(box => [box.x, box.x + box.width])
      .map(x => ((x - chart.x) / chart.width * 2560.0).round())
    == [1496.0, 1667.0, 2012.0, 2560.0]
}

test "the offered limit on columns clears the half-empty rows" {
  tab = open_tab("/")
  tab.click("At most 6 columns")
  expect tab.value("Most columns") == "6"
  expect tab.texts(css("#warnings li b"))
    == ["The sidebar takes a column", "Cards at the maximum", "Cards at the maximum"]
}

fn warnings(tab: BrowserTab) -> List<Text> {
  tab.texts(css(warning_parts)).chunks(3).map(parts => parts.join(" | "))
}

test "each of the shop's drops names its cause" {
  tab = open_design(shop)
  expect warnings(tab) == [
    "Half-empty last row | 2048–2560 px | The last row has 3 of its 7 cards.",
    "Tier 2 takes a column | 768–895 px | The grid drops from 4 columns to 3 as tier 2 starts.",
    "The sidebar takes a column | 1024–1171 px | The grid drops from 4 columns to 3 as the sidebar appears.",
    "Tier 3 takes a column | 1280–1315 px | The grid drops from 4 columns to 3 as tier 3 starts.",
  ]
}

test "two drops can overlap, and one can have both causes" {
  tab = open_design(shop)
  tab.type("Appears at", "850")
  expect warnings(tab)[1..] == [
    "Tier 2 takes a column | 768–1171 px | The grid drops from 4 columns to 3 as tier 2 starts.",
    "The sidebar takes a column | 850–955 px | The grid drops from 3 columns to 2 as the sidebar appears.",
    "Tier 3 takes a column | 1280–1315 px | The grid drops from 4 columns to 3 as tier 3 starts.",
    "Cards at the maximum | 942–955 px | The margins take up the slack, and reach 32 px.",
  ]

  tab.type("Appears at", "768")
  expect warnings(tab).filter(warning => warning.contains("768–")) == [
    "Tier 2 and the sidebar take 2 columns | 768–1171 px | The grid drops from 4 columns to 2 as tier 2 starts and the sidebar appears.",
  ]
  expect tab.count(css("#breakpoints button", text: "768–955 px")) == 1
}

fn column_limits(tab: BrowserTab) -> List<Text> {
  [1, 2, 3].map(number => {
    choose_tier(tab, number)
    tab.value("Most columns")
  })
}

test "the offered limits lower only the tiers with a half-empty row, in one step for Undo" {
  tab = open_design(shop)
  expect tab.texts(css(".remedies button")).last() == "At most 6 columns in tier 3"

  enter(tab, "Products", "15")
  offer = "At most 1 column in tier 1 and 5 in tier 3"
  expect tab.texts(css(".remedies button")) == ["48 products", offer]

  tab.click(offer)
  expect column_limits(tab) == ["1", "4", "5"]
  expect not warnings(tab).any(it => it.starts_with("Half-empty"))

  tab.click("Undo")
  expect column_limits(tab) == ["4", "4", "7"] and tab.value("Products") == "15"

  enter(tab, "Products", "13")
  expect tab.texts(css(".remedies button")).last()
    == "At most 1 column in tier 1, 1 in tier 2 and 1 in tier 3"
}
