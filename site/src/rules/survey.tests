import ./design { Measures, Tier }
import ./designs { shop }

fn starts(design: Design) -> List<(Int, Int)> {
  Survey(design).bands().map(band => (band.from, band.value.columns))
}

test "a column comes every 172 pixels, and the sidebar takes one away" {
  expect starts(Measures {}) == [
    (320, 1), (360, 2), (532, 3), (704, 4), (876, 5),
    (1024, 4), (1152, 5), (1324, 6), (1496, 7), (1668, 8), (1840, 9), (2012, 10),
  ]
}

test "a column that lasts for one pixel before the sidebar comes is found" {
  expect starts(Measures { sidebar_from: 877, narrowest: 800, widest: 900 })
    == [(800, 4), (876, 5), (877, 3)]
}

test "the sidebar begins a band even if it takes no column" {
  expect starts(Measures { tiers: [Tier { max_columns: 2 }] }) == [(320, 1), (360, 2), (1024, 2)]
}

test "the widest card can be at the sidebar's first pixel" {
  design = Measures {
    tiers: [Tier { max_card: 400 }],
    narrowest: 600,
    sidebar_from: 1000,
    sidebar_width: 625,
  }

  widest = Survey(design).with_widest_card()
  expect (widest.screen, widest.columns, widest.card) == (1000, 1, 327)
}

test "the shop's breakpoints" {
  expect starts(shop) == [
    (320, 2), (460, 3), (608, 4), (768, 3), (896, 4), (1024, 3), (1172, 4),
    (1280, 3), (1316, 4), (1560, 5), (1804, 6), (2048, 7),
  ]
}

test "a tier begins a band even if nothing else changes, and even for one pixel" {
  tiers = [Tier {}, Tier { start: 1600 }, Tier { start: 1601 }, Tier { start: 1660 }]
  expect starts(Measures { tiers, narrowest: 1500, widest: 1660 })
    == [(1500, 7), (1600, 7), (1601, 7), (1660, 7)]
}
