import ./design { Design, Measures, Tier }
import ./designs { shop }

fn found(design: Design) -> List<(Int, Int, Problem)> {
  warnings_for(Survey(design)).map(warning => (warning.from, warning.to, warning.value))
}

test "the usual design's warnings" {
  expect found(Measures {}) == [
    (1496, 1667, :half_empty(3, 7)),
    (2012, 2560, :half_empty(4, 10)),
    (1024, 1151, :lost_columns(5, 4, :sidebar)),
    (320, 359, :capped(40)),
  ]
}

test "a design can have nothing to warn of" {
  expect found(Measures { narrowest: 360, widest: 1023 }) == []
  expect found(Measures { narrowest: 1024, widest: 1400 }) == []
  expect found(Measures { narrowest: 360, widest: 1400, has_sidebar: false })
    == [(1220, 1391, :half_empty(3, 7))]
}

test "a sidebar can squeeze the cards, and its column may never come back" {
  design = Measures { narrowest: 400, widest: 600, sidebar_from: 500, sidebar_width: 350 }
  expect found(design) == [(500, 553, :squeezed(102)), (500, 600, :lost_columns(2, 1, :sidebar))]
}

test "pixels that the cards can't share evenly aren't a warning" {
  design = Measures { tiers: [Tier { max_columns: 2 }], narrowest: 500, widest: 700 }
  expect found(design) == [(610, 700, :capped(62))]
}

test "a loss can last for one pixel, at either end of the range" {
  design = Measures { sidebar_from: 1151, sidebar_width: 88, narrowest: 1150, widest: 1151 }
  expect found(design) == [(1151, 1151, :lost_columns(6, 5, :sidebar))]
  expect found(Measures { ..design, widest: 1160 }) == [(1151, 1151, :lost_columns(6, 5, :sidebar))]
}

test "a sidebar that takes no column isn't a warning" {
  expect found(Measures { sidebar_from: 1000, sidebar_width: 100, narrowest: 900, widest: 1100 })
    == []
}

test "one squeeze can run across the sidebar, and reports its narrowest card" {
  design = Measures {
    tiers: [Tier { min_card: 400, max_card: 400 }],
    sidebar_from: 380,
    sidebar_width: 100,
    widest: 548,
  }

  expect found(design) == [(320, 547, :squeezed(232))]
}

test "the shop's warnings" {
  expect found(shop) == [
    (2048, 2560, :half_empty(3, 7)),
    (768, 895, :lost_columns(4, 3, :tier)),
    (1024, 1171, :lost_columns(4, 3, :sidebar)),
    (1280, 1315, :lost_columns(4, 3, :tier)),
  ]
}

test "each loss lasts until its own columns are back, so two can overlap" {
  expect found(Measures { ..shop, sidebar_from: 850, widest: 1279 }) == [
    (768, 1171, :lost_columns(4, 3, :tier)),
    (850, 955, :lost_columns(3, 2, :sidebar)),
    (942, 955, :capped(32)),
  ]
}

test "a tier that starts where the sidebar appears makes one loss, with both causes" {
  together = Measures { ..shop, sidebar_from: 768, widest: 900 }
  expect found(together) == [(768, 900, :lost_columns(4, 2, :both))]
  expect found(Measures { ..together, has_sidebar: false })
    == [(768, 895, :lost_columns(4, 3, :tier))]
}

test "both are named even if the tier is an exact copy, and so takes no column itself" {
  expect found(Measures { tiers: [Tier {}, Tier { start: 1024 }], narrowest: 1000, widest: 1100 })
    == [(1024, 1100, :lost_columns(5, 4, :both))]
}

test "a loss ends where a tier brings back more columns than there were" {
  tiers = [Tier {}, Tier { start: 1050, min_card: 110 }]
  expect found(Measures { tiers, narrowest: 1000, widest: 1100 })
    == [(1024, 1049, :lost_columns(5, 4, :sidebar))]
}

test "a squeeze or a cap runs across a tier's start only if the next tier has it too" {
  wide = Tier { min_card: 400, max_card: 400 }
  expect found(Measures { tiers: [wide, Tier { ..wide, start: 350, margin: 40 }], widest: 480 })
    == [(320, 479, :squeezed(270))]
  expect found(Measures {
    tiers: [wide, Tier { start: 350, min_card: 300, max_card: 500 }],
    widest: 480,
  }) == [(320, 349, :squeezed(288))]

  expect found(Measures { tiers: [Tier {}, Tier { start: 340, max_card: 200 }], widest: 400 })
    == [(320, 359, :capped(80))]
  expect found(Measures { tiers: [Tier {}, Tier { start: 340, margin: 40 }], widest: 360 })
    == [(320, 339, :capped(30))]
}
