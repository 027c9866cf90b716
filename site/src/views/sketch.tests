import test_tabs { BrowserTab, css, open_blank_tab, open_tab }
import ../rules/design { Measures, ScreenWidth }
import ./steps { go_to, open_design }

with test_tabs

test "the sum names each part that's on the screen" {
  tab = open_tab("/")
  for (screen, sum) in [
    (359, "39 margin + 1 × 280 card + 40 margin = 359 px"),
    (1023, "17 margin + 5 × 185 card + 4 × 16 gap + 17 margin = 1023 px"),
    (1600, "19 margin + 260 sidebar + 7 × 170 card + 7 × 16 gap + 19 margin = 1600 px"),
  ] {
    go_to(tab, screen)
    expect tab.texts(css(".sum")) == [sum]
  }
}

test "the sketch has every product, and marks the last row's empty places" {
  tab = open_tab("/")
  expect tab.count(css(".product")) == 24 and tab.count(css(".half-empty .hole")) == 4
  expect tab.attribute(css(".window"), "aria-label")
    == "A sketch of 4 rows, with 3 of 7 places filled in the last"

  go_to(tab, 1023)
  expect tab.count(css(".hole")) == 1 and tab.count(css(".window .half-empty")) == 0
  expect tab.count(css(".window .sidebar")) == 0

  go_to(tab, 1024)
  expect tab.count(css(".hole")) == 0 and tab.count(css(".window .sidebar")) == 1
}

test "the sketch is drawn to scale, and ends over the cursor" {
  tab = open_tab("/")
  go_to(tab, 1024)
  window = tab.bounding_box(css(".window"))
  scale = window.width / 1024.0

  for (part, left, width) in [
    (".window .sidebar", 16.0, 260.0),
    (".product:nth-child(21)", 292.0, 167.0),
    (".product:nth-child(24)", 841.0, 167.0),
  ] {
    box = tab.bounding_box(css(part))
    expect ((box.x - window.x) / scale - left).abs() < 0.5
    expect (box.width / scale - width).abs() < 0.5
  }

  expect (tab.bounding_box(css(".stage .cursor")).x - (window.x + window.width)).abs() < 1.0
}

test "the window can be dragged to another width" {
  tab = open_tab("/")
  width = tab.bounding_box(css(".desk")).width
  tab.point_at(css(".desk"), width * 0.625, 100.0)
  tab.pointer_down()
  tab.point_at(css(".desk"), width * 0.5, 100.0)
  tab.pointer_up()
  expect tab.texts(css("#readout")) == ["5 columns of 181 px"]
}

fn sketch_of(narrowest: ScreenWidth, widest: ScreenWidth, screen: Int, browser: Int) -> BrowserTab {
  tab = open_design(Measures { narrowest, widest })
  tab.resize(browser, 900)
  go_to(tab, screen)
  tab
}

fn shown(tab: BrowserTab) -> Int {
  tab.value("Screen width").to_int() else panic("it's a number")
}

// The grip is on the window's right edge, halfway down.
fn grip_x(tab: BrowserTab) -> F64 { tab.bounding_box(css(".window")).width }

const grip_y = 124.0

fn drag(tab: BrowserTab, from: F64, to: F64) {
  tab.point_at(css(".desk"), from, grip_y)
  tab.pointer_down()
  if to != from { tab.point_at(css(".desk"), to, grip_y) }
  tab.pointer_up()
}

test "a press on the grip changes nothing, where the sketch is smaller than the chart" {
  tab = sketch_of(320, 1440, 1200, 1920)
  start = grip_x(tab)
  for _ in 0..4 {
    drag(tab, start, start)
    expect shown(tab) == 1200
  }

  drag(tab, start, start + 100.0)
  expect shown(tab) > 1200 and (grip_x(tab) - (start + 100.0)).abs() < 1.0
}

test "nor does it where the chart's axis doesn't start at zero" {
  tab = sketch_of(1024, 1920, 1440, 1400)
  start = grip_x(tab)
  drag(tab, start, start)
  expect shown(tab) == 1440

  drag(tab, start, start - 50.0)
  expect shown(tab) < 1440 and (grip_x(tab) - (start - 50.0)).abs() < 1.0
}

test "on a phone, a small drag of the grip makes a small change" {
  tab = open_blank_tab()
  tab.add_touch_screen()
  tab.resize(390, 800)
  tab.visit("/")
  start = grip_x(tab)
  tab.finger_down(css(".desk"), start, grip_y)
  tab.finger_move(css(".desk"), start - 20.0, grip_y)
  tab.finger_up()
  expect 1300 <= shown(tab) < 1600
}
