import test_tabs { css, open_tab }

with test_tabs

test "the table has each band's widths, cards and last row" {
  tab = open_tab("/")
  tab.type("Widest", "1200")
  tab.type("Products", "22")
  expect tab.texts(css("#breakpoints h2")) == ["6 breakpoints"]
  expect tab.texts(css("#breakpoints tbody td")).chunks(5).map(row => row.join(" | ")) == [
    "320–359 px | Narrowest screen | 1 | 280 px | Full",
    "360–531 px | Gains a column | 2 | 156–241 px | Full",
    "532–703 px | Gains a column | 3 | 156–213 px | 1 of 3",
    "704–875 px | Gains a column | 4 | 156–198 px | 2 of 4",
    "876–1023 px | Gains a column | 5 | 156–185 px | 2 of 5",
    "1024–1151 px | Sidebar takes 1 column | 4 | 167–198 px | 2 of 4",
    "1152–1200 px | Gains a column | 5 | 156–165 px | 2 of 5",
  ]
}

test "a sidebar may take no column" {
  tab = open_tab("/")
  tab.type("Most columns", "2")
  expect tab.texts(css("#breakpoints tbody td:nth-child(2)"))
    == ["Narrowest screen", "Gains a column", "Sidebar appears"]
}

test "a row takes the cursor to its band" {
  tab = open_tab("/")
  tab.click("532–703 px")
  expect tab.texts(css("#readout")) == ["3 columns of 156 px"]
  expect tab.texts(css("#breakpoints [aria-current=true]")) == ["532–703 px"]
}

test "a last row is drawn with its filled and its empty places" {
  tab = open_tab("/")
  expect tab.texts(css(".last-row.half-empty")) == ["3 of 7", "4 of 10"]
  expect tab.count(css(".last-row.half-empty i")) == 17
  expect tab.count(css(".last-row.half-empty .filled")) == 7
}
