import test_tabs { BoundingBox, BrowserTab, css, open_blank_tab, open_tab }
import ../rules/design { Design, Measures, Tier }
import ../rules/designs { shop, with_tier }
import ./steps { go_to, open_design }

with test_tabs

const chart = "Card width by screen width"

test "there's a tooth for each band, with its number of columns" {
  tab = open_tab("/")
  expect tab.texts(css(".count")) == ["1", "2", "3", "4", "5", "4", "5", "6", "7", "8", "9", "10"]
  expect tab.count(css(".tooth.with-sidebar")) == 7
  expect tab.texts(css(".limit")) == ["max 280", "min 156"]
}

test "a tooth runs from its first width to its last" {
  tab = open_tab("/")
  expect tab.attribute(css(".tooth:nth-child(1) polyline"), "points") == "320,280 359,280"

  beside_sidebar = tab.attribute(css(".tooth:nth-child(6) polyline"), "points") else ""
  expect beside_sidebar.starts_with("1024,167 1028,168 ")
  expect beside_sidebar.ends_with(" 1148,198 1151,198")
}

test "the keys move by a pixel, by ten, by a breakpoint and to the ends" {
  tab = open_tab("/")
  for (key, screen) in [
    ("right", "1601"), ("shift+left", "1591"), ("pagedown", "1496"), ("pagedown", "1324"),
    ("pageup", "1496"), ("home", "320"), ("left", "320"), ("end", "2560"), ("pageup", "2560"),
  ] {
    tab.press_in(chart, key)
    expect tab.value("Screen width") == screen
  }
}

test "a typed width is shown, and kept inside the range" {
  tab = open_tab("/")
  tab.type("Screen width", "1023")
  tab.press("enter")
  expect tab.texts(css("#readout")) == ["5 columns of 185 px"]
  tab.click("Next breakpoint")
  expect tab.texts(css("#readout")) == ["4 columns of 167 px"]
  expect tab.texts(css(".stage .cursor span")) == ["167 px", "1024"]

  tab.type("Screen width", "5")
  tab.press("enter")
  expect tab.value("Screen width") == "320" and tab.is_disabled("Previous breakpoint")
  expect tab.texts(css("#readout")) == ["1 column of 280 px"]
}

test "the cursor follows a drag, and stays where it's let go" {
  tab = open_tab("/")
  width = tab.bounding_box(chart).width
  tab.point_at(chart, width * 0.25, 50.0)
  expect tab.value("Screen width") == "1600"

  tab.pointer_down()
  tab.point_at(chart, width * 0.5, 50.0)
  tab.pointer_up()
  tab.point_at(chart, width * 0.75, 50.0)
  expect tab.texts(css("#readout")) == ["5 columns of 181 px"]
}

test "a touch that the browser takes over puts the cursor back" {
  tab = open_blank_tab()
  tab.add_touch_screen()
  tab.visit("/")
  width = tab.bounding_box(chart).width
  tab.finger_down(chart, width * 0.25, 50.0)
  tab.finger_move(chart, width * 0.5, 50.0)
  expect tab.texts(css("#readout")) == ["5 columns of 181 px"]

  tab.cancel_touch()
  expect tab.value("Screen width") == "1600"
}

test "a screen width that isn't a number moves nothing" {
  tab = open_tab("/")
  tab.type("Screen width", "wide")
  tab.press("tab")
  expect tab.value("Screen width") == "1600"
}

test "the teeth, the limits and the cursor's dot are all at the heights that the axis says" {
  tab = open_tab("/")
  heights = [
    ".stage .level:nth-child(3)",
    ".limit:has(+ .limit)",
    ".limit + .limit",
    ".tooth:nth-child(1) polyline",
    ".stage .dot",
  ].map(part => {
    (plot, box) = (tab.bounding_box(chart), tab.bounding_box(css(part)))

    // The axis goes from 144 to 292, and the chart has a border of one pixel below it.
    292.0 - (box.y + box.height / 2.0 - plot.y) / (plot.height - 1.0) * 148.0
  })

  expect tab.texts(css(".stage .level:nth-child(3)")) == ["200"]
  expect heights.map(height => height.round()) == [200.0, 280.0, 156.0, 280.0, 170.0]
}

test "each tier's start is marked, and its limits are drawn over its own widths" {
  tab = open_design(shop)
  expect tab.texts(css(".tier-mark.starts")) == ["Tier 1", "Tier 2", "Tier 3"]
  expect tab.texts(css(".limit"))
    == ["max 240", "min 140", "max 300", "min 200", "max 320", "min 220"]

  frame = tab.bounding_box(chart)
  for part in [".tier-mark", ".limit.max", ".limit.min"] {
    expect tab.bounding_boxes(css(part))
        .flat_map(box => [box.x, box.x + box.width])
        .map(x => ((x - frame.x) / frame.width * 2560.0).round())
      == [200.0, 767.0, 768.0, 1279.0, 1280.0, 2560.0]
  }

  // The axis goes from 122 to 338.
  expect tab.bounding_boxes(css(".limit"))
      .map(box => (338.0 - (box.y + box.height - frame.y) / (frame.height - 1.0) * 216.0).round())
    == [240.0, 140.0, 300.0, 200.0, 320.0, 220.0]
}

test "an unused tier isn't drawn, and a limit that's far above the cards is only named" {
  tab = open_design(with_tier(Measures { ..shop, narrowest: 800 }, 2, it => it.max_card = 2000))
  expect tab.texts(css(".tier-mark")) == ["Tier 2", "Tier 3"]
  expect tab.texts(css(".limit")) == ["max 300", "min 200", "max 2000 ↑", "min 220"]
  expect tab.texts(css(".stage .level")) == ["200", "225", "250", "275", "300"]
}

// How far a label is from the card's width, which is under 0 if they overlap.
fn clearance(label: BoundingBox, value: BoundingBox) -> F64 {
  across = max(label.x - value.x - value.width, value.x - label.x - label.width)
  max(across, max(label.y - value.y - value.height, value.y - label.y - label.height))
}

fn are_hidden(tab: BrowserTab) -> List<Bool> {
  tab.bounding_boxes(css(".limit small")).map(box => box.width == 0.0)
}

test "on a phone, a limit's label gives way to the card's width, and comes back" {
  tab = open_design(shop)
  tab.resize(360, 800)
  go_to(tab, 768)
  expect tab.texts(css(".stage .dot b")) == ["229 px"]
  expect are_hidden(tab) == [true, false, false, false, false, false]

  value = tab.bounding_box(css(".stage .dot b"))
  labels = ".limit small, .tier-mark b, .count span, .stage :is(.level span, .tick, .handle)"
  for label in tab.bounding_boxes(css(labels)).filter(box => box.width > 0.0) {
    expect clearance(label, value) > 0.0
  }

  go_to(tab, 2560)
  expect not are_hidden(tab).has(true)
}

// The first has labels that are cut short, and the second has two that are above the chart.
const crowded: List<Design> = [
  Measures {
    tiers: [
      Tier { min_card: 90, max_card: 150 },
      Tier { start: 400, min_card: 100, max_card: 2000, max_columns: 2 },
      Tier { start: 600, min_card: 180, max_card: 240 },
    ],
    widest: 1400,
  },
  Measures { tiers: [Tier {}, Tier { start: 500, min_card: 1000, max_card: 2000 }], widest: 700 },
]

test "the card's width never prints over a limit's label, which only gives way when it's near" {
  set_time_limit(120s)
  (design, window) = each((shop, 360), (shop, 1280), (crowded[0], 360), (crowded[1], 360))
  tab = open_design(design)
  tab.resize(window, 800)
  tab.press_in(chart, "end")

  var last_seen = tab.bounding_boxes(css(".limit small"))
  var hidden = 0
  for screen in design.narrowest..min(design.widest, 1000) by 24 {
    go_to(tab, screen)
    value = tab.bounding_box(css(".stage .dot b"))
    for i, label in tab.bounding_boxes(css(".limit small")) {
      if label.width > 0.0 {
        expect clearance(label, value) >= 0.0
        last_seen[i] = label
      } else {
        expect clearance(last_seen[i], value) < 12.0
        hidden += 1
      }
    }
  }

  expect hidden > 0
}
