import test_tabs { css, open_tab }
import ../rules/design { Measures, Tier }
import ../rules/designs { busiest, shop }
import ./steps { open_design }

with test_tabs

test "the table has each band's widths, cards and last row" {
  tab = open_tab("/")
  tab.type("Widest", "1200")
  tab.type("Products", "22")
  expect tab.texts(css("#breakpoints h2")) == ["6 breakpoints"]
  expect tab.texts(css("#breakpoints tbody td")).chunks(5).map(row => row.join(" | ")) == [
    "320–359 px | Narrowest screen | 1 | 280 px | Full",
    "360–531 px | Gains a column | 2 | 156–241 px | Full",
    "532–703 px | Gains a column | 3 | 156–213 px | 1 of 3",
    "704–875 px | Gains a column | 4 | 156–198 px | 2 of 4",
    "876–1023 px | Gains a column | 5 | 156–185 px | 2 of 5",
    "1024–1151 px | Sidebar takes 1 column | 4 | 167–198 px | 2 of 4",
    "1152–1200 px | Gains a column | 5 | 156–165 px | 2 of 5",
  ]
}

test "a sidebar may take no column" {
  tab = open_tab("/")
  tab.type("Most columns", "2")
  expect tab.texts(css("#breakpoints tbody td:nth-child(2)"))
    == ["Narrowest screen", "Gains a column", "Sidebar appears"]
}

test "a row takes the cursor to its band" {
  tab = open_tab("/")
  tab.click("532–703 px")
  expect tab.texts(css("#readout")) == ["3 columns of 156 px"]
  expect tab.texts(css("#breakpoints [aria-current=true]")) == ["532–703 px"]
}

test "a last row is drawn with its filled and its empty places" {
  tab = open_tab("/")
  expect tab.texts(css(".last-row.half-empty")) == ["3 of 7", "4 of 10"]
  expect tab.count(css(".last-row.half-empty i")) == 17
  expect tab.count(css(".last-row.half-empty .filled")) == 7
}

test "a tier's row says that it starts, and what else changes there" {
  tab = open_design(Measures { ..shop, widest: 1300 })
  expect tab.texts(css("#breakpoints tbody td")).chunks(5).map(row => row[..3].join(" | ")) == [
    "320–459 px | Narrowest screen | 2",
    "460–607 px | Gains a column | 3",
    "608–767 px | Gains a column | 4",
    "768–895 px | Tier 2 starts, losing 1 column | 3",
    "896–1023 px | Gains a column | 4",
    "1024–1171 px | Sidebar takes 1 column | 3",
    "1172–1279 px | Gains a column | 4",
    "1280–1300 px | Tier 3 starts, losing 1 column | 3",
  ]
}

test "a tier may keep the columns or gain some, and may start with the sidebar, on a phone too" {
  tiers = [Tier {}, Tier { start: 1000 }, Tier { start: 1024 }, Tier { start: 1030, min_card: 99 }]
  tab = open_design(Measures { tiers, narrowest: 990, widest: 1040 })
  changes: List<Text> = [
    "Tier 2 starts",
    "Tier 3 starts and sidebar appears, losing 1 column",
    "Tier 4 starts, gaining 2 columns",
  ]
  expect tab.texts(css("#breakpoints tbody td:nth-child(2)"))[1..] == changes
  expect tab.texts(css("#breakpoints td small")) == []

  tab.resize(390, 800)
  expect tab.texts(css("#breakpoints td small")) == changes
}

test "over a hundred breakpoints are all in the table" {
  tab = open_design(busiest)
  expect tab.texts(css("#breakpoints h2")) == ["115 breakpoints"]
  expect tab.count(css("#breakpoints tbody tr")) == 116
}
