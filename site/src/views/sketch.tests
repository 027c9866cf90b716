import test_tabs { css, open_tab }
import ./steps { go_to }

with test_tabs

test "the sum names each part that's on the screen" {
  tab = open_tab("/")
  for (screen, sum) in [
    (359, "39 margin + 1 × 280 card + 40 margin = 359 px"),
    (1023, "17 margin + 5 × 185 card + 4 × 16 gap + 17 margin = 1023 px"),
    (1600, "19 margin + 260 sidebar + 7 × 170 card + 7 × 16 gap + 19 margin = 1600 px"),
  ] {
    go_to(tab, screen)
    expect tab.texts(css(".sum")) == [sum]
  }
}

test "the sketch has every product, and marks the last row's empty places" {
  tab = open_tab("/")
  expect tab.count(css(".product")) == 24 and tab.count(css(".half-empty .hole")) == 4
  expect tab.attribute(css(".window"), "aria-label")
    == "A sketch of 4 rows, with 3 of 7 places filled in the last"

  go_to(tab, 1023)
  expect tab.count(css(".hole")) == 1 and tab.count(css(".window .half-empty")) == 0
  expect tab.count(css(".window .sidebar")) == 0

  go_to(tab, 1024)
  expect tab.count(css(".hole")) == 0 and tab.count(css(".window .sidebar")) == 1
}

test "the sketch is drawn to scale, and ends over the cursor" {
  tab = open_tab("/")
  go_to(tab, 1024)
  window = tab.bounding_box(css(".window"))
  scale = window.width / 1024.0

  for (part, left, width) in [
    (".window .sidebar", 16.0, 260.0),
    (".product:nth-child(21)", 292.0, 167.0),
    (".product:nth-child(24)", 841.0, 167.0),
  ] {
    box = tab.bounding_box(css(part))
    expect ((box.x - window.x) / scale - left).abs() < 0.5
    expect (box.width / scale - width).abs() < 0.5
  }

  expect (tab.bounding_box(css(".stage .cursor")).x - (window.x + window.width)).abs() < 1.0
}

test "the window can be dragged to another width" {
  tab = open_tab("/")
  width = tab.bounding_box(css(".desk")).width
  tab.point_at(css(".desk"), width * 0.625, 100.0)
  tab.pointer_down()
  tab.point_at(css(".desk"), width * 0.5, 100.0)
  tab.pointer_up()
  expect tab.texts(css("#readout")) == ["5 columns of 181 px"]
}
