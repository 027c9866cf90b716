import ./design { Design, Measures, Tier }

fn found(design: Design) -> List<(Int, Int, Problem)> {
  warnings_for(Survey(design)).map(warning => (warning.from, warning.to, warning.value))
}

test "the usual design's warnings" {
  expect found(Measures {}) == [
    (1496, 1667, :half_empty(3, 7)),
    (2012, 2560, :half_empty(4, 10)),
    (1024, 1151, :lost_columns(5, 4)),
    (320, 359, :capped(40)),
  ]
}

test "a design can have nothing to warn of" {
  expect found(Measures { narrowest: 360, widest: 1023 }) == []
  expect found(Measures { narrowest: 1024, widest: 1400 }) == []
  expect found(Measures { narrowest: 360, widest: 1400, has_sidebar: false })
    == [(1220, 1391, :half_empty(3, 7))]
}

test "a sidebar can squeeze the cards, and its column may never come back" {
  design = Measures { narrowest: 400, widest: 600, sidebar_from: 500, sidebar_width: 350 }
  expect found(design) == [(500, 553, :squeezed(102)), (500, 600, :lost_columns(2, 1))]
}

test "pixels that the cards can't share evenly aren't a warning" {
  design = Measures { tiers: [Tier { max_columns: 2 }], narrowest: 500, widest: 700 }
  expect found(design) == [(610, 700, :capped(62))]
}

test "a loss can last for one pixel, at either end of the range" {
  design = Measures { sidebar_from: 1151, sidebar_width: 88, narrowest: 1150, widest: 1151 }
  expect found(design) == [(1151, 1151, :lost_columns(6, 5))]
  expect found(Measures { ..design, widest: 1160 }) == [(1151, 1151, :lost_columns(6, 5))]
}

test "a sidebar that takes no column isn't a warning" {
  expect found(Measures { sidebar_from: 1000, sidebar_width: 100, narrowest: 900, widest: 1100 })
    == []
}

test "one squeeze can run across the sidebar, and reports its narrowest card" {
  design = Measures {
    tiers: [Tier { min_card: 400, max_card: 400 }],
    sidebar_from: 380,
    sidebar_width: 100,
    widest: 548,
  }

  expect found(design) == [(320, 547, :squeezed(232))]
}
