import random
import test_tabs { BrowserTab, css, open_blank_tab, open_tab }
import ../rules/design { Design, Measures, Tier }
import ./steps { go_to, open_design }

with test_tabs

test "the sum names each part that's on the screen" {
  tab = open_tab("/")
  for (screen, sum) in [
    (359, "39 margin + 1 × 280 card + 40 margin = 359 px"),
    (1023, "17 margin + 5 × 185 card + 4 × 16 gap + 17 margin = 1023 px"),
    (1600, "19 margin + 260 sidebar + 7 × 170 card + 7 × 16 gap + 19 margin = 1600 px"),
  ] {
    go_to(tab, screen)
    expect tab.texts(css(".sum")) == [sum]
  }
}

test "the sketch has every product, and marks the last row's empty places" {
  tab = open_tab("/")
  expect tab.count(css(".product")) == 24 and tab.count(css(".half-empty .hole")) == 4
  expect tab.attribute(css(".window"), "aria-label")
    == "A sketch of 4 rows, with 3 of 7 places filled in the last"

  go_to(tab, 1023)
  expect tab.count(css(".hole")) == 1 and tab.count(css(".window .half-empty")) == 0
  expect tab.count(css(".window .sidebar")) == 0

  go_to(tab, 1024)
  expect tab.count(css(".hole")) == 0 and tab.count(css(".window .sidebar")) == 1
}

test "the sketch is drawn to scale, and ends over the cursor" {
  tab = open_tab("/")
  go_to(tab, 1024)
  window = tab.bounding_box(css(".window"))
  scale = window.width / 1024.0

  for (part, left, width) in [
    (".window .sidebar", 16.0, 260.0),
    (".product:nth-child(21)", 292.0, 167.0),
    (".product:nth-child(24)", 841.0, 167.0),
  ] {
    box = tab.bounding_box(css(part))
    expect ((box.x - window.x) / scale - left).abs() < 0.5
    expect (box.width / scale - width).abs() < 0.5
  }

  expect (tab.bounding_box(css(".stage .cursor")).x - (window.x + window.width)).abs() < 1.0
}

test "the window can be dragged to another width" {
  tab = open_tab("/")
  width = tab.bounding_box(css(".desk")).width
  tab.point_at(css(".desk"), width * 0.625, 100.0)
  tab.pointer_down()
  tab.point_at(css(".desk"), width * 0.5, 100.0)
  tab.pointer_up()
  expect tab.texts(css("#readout")) == ["5 columns of 181 px"]
}

fn sketch_of(design: Design, screen: Int, browser: Int) -> BrowserTab {
  tab = open_design(design)
  tab.resize(browser, 900)
  go_to(tab, screen)
  tab
}

fn shown(tab: BrowserTab) -> Int {
  tab.value("Screen width").to_int() else panic("it's a number")
}

// The grip is on the window's right edge, halfway down.
fn grip_x(tab: BrowserTab) -> F64 { tab.bounding_box(css(".window")).width }

const grip_y = 124.0

fn drag(tab: BrowserTab, from: F64, to: F64) {
  tab.point_at(css(".desk"), from, grip_y)
  tab.pointer_down()
  if to != from { tab.point_at(css(".desk"), to, grip_y) }
  tab.pointer_up()
}

test "a press on the grip changes nothing, where the sketch is smaller than the chart" {
  tab = sketch_of(Measures { widest: 1440 }, 1200, 1920)
  start = grip_x(tab)
  for _ in 0..4 {
    drag(tab, start, start)
    expect shown(tab) == 1200
  }

  drag(tab, start, start + 100.0)
  expect shown(tab) > 1200 and (grip_x(tab) - (start + 100.0)).abs() < 1.0
}

test "nor does it where the chart's axis doesn't start at zero" {
  tab = sketch_of(Measures { narrowest: 1024, widest: 1920 }, 1440, 1400)
  start = grip_x(tab)
  drag(tab, start, start)
  expect shown(tab) == 1440

  drag(tab, start, start - 50.0)
  expect shown(tab) < 1440 and (grip_x(tab) - (start - 50.0)).abs() < 1.0
}

test "on a phone, a small drag of the grip makes a small change" {
  tab = open_blank_tab()
  tab.add_touch_screen()
  tab.resize(390, 800)
  tab.visit("/")
  start = grip_x(tab)
  tab.finger_down(css(".desk"), start, grip_y)
  tab.finger_move(css(".desk"), start - 20.0, grip_y)
  tab.finger_up()
  expect 1300 <= shown(tab) < 1600
}

// The range, the widest card and the browser's width each have a say in the sketch's scale.
fn drawn_sketch(seed: u64, browser: Int) -> (BrowserTab, Design) {
  var generator = random.new(seed)
  narrowest = 320 + generator.below(1500)
  widest = narrowest + [100, 900, 5000][generator.below(3)]
  tier = Tier { max_card: 156 + generator.below(900), max_columns: 1 + generator.below(10) }
  design: Design = Measures { tiers: [tier], narrowest, widest }
  (sketch_of(design, narrowest + generator.below(widest - narrowest), browser), design)
}

test "at any scale, the grip is taken without a jump, and goes with the pointer within the range" {
  set_time_limit(120s)
  browser = each(360, 700, 1300, 1920)
  (tab, design) = drawn_sketch(u64(browser + each(0..3)), browser)
  (screen, start) = (shown(tab), grip_x(tab))
  scale = start / F64(screen)

  // The grip is 9 px wide, and may be taken anywhere.
  for offset in [-3.0, 0.0, 3.0] {
    drag(tab, start + offset, start + offset)
    expect shown(tab) == screen
  }

  (taken, desk) = (start + 3.0, tab.bounding_box(css(".desk")).x)
  (leftmost, rightmost) = (1.0 - desk, F64(browser - 1) - desk)
  tab.pointer_down()
  for x in [taken + 8.0, taken - 8.0, taken - 30.0, rightmost, leftmost, taken] {
    tab.point_at(css(".desk"), x, grip_y)
    wanted = (F64(screen) + (x - taken) / scale).clamp(F64(design.narrowest), F64(design.widest))
    expect (F64(shown(tab)) - wanted).abs() < 1.0

    // A phone's sketch is scaled afresh for each screen.
    if browser >= 640 { expect (grip_x(tab) - wanted * scale).abs() < 2.0 }
  }

  tab.pointer_up()
  expect shown(tab) == screen
}

test "at any scale, a press away from the grip takes the screen that's drawn as far as there" {
  browser = each(360, 700, 1920)
  tab = sketch_of(Measures { narrowest: 900, widest: 1600 }, 1600, browser)
  there = (grip_x(tab) * 0.75).round()
  wanted = 1600.0 * there / grip_x(tab)
  drag(tab, there, there)
  expect (F64(shown(tab)) - wanted).abs() < 1.0
}
