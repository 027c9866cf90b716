// Designs that several files of tests use.
import ./design { Design, Measures, Tier }

pub const shop: Design = Measures {
  tiers: [
    Tier { start: 200, min_card: 140, max_card: 240, max_columns: 4, gap: 8, margin: 12 },
    Tier { start: 768, min_card: 200, max_card: 300, max_columns: 4, gap: 16, margin: 24 },
    Tier { start: 1280, min_card: 220, max_card: 320, max_columns: 7, gap: 24, margin: 40 },
  ],
}

pub fn with_tier(measures: Measures, position: Int, change: fn(edit Tier)) -> Measures {
  var changed = copy measures
  change(edit changed.tiers[position])
  changed
}

// Each tier climbs through most of the 40 columns again, which makes over 100 breakpoints.
pub const busiest: Design = Measures {
  tiers: [
    Tier { start: 200, min_card: 40, gap: 0, margin: 80, max_columns: 40 },
    Tier { start: 2041, min_card: 40, gap: 0, margin: 500, max_columns: 40 },
    Tier { start: 3700, min_card: 100, gap: 0, margin: 500, max_columns: 40 },
    Tier { start: 6100, min_card: 140, gap: 0, margin: 500, max_columns: 40 },
  ],
  products: 499,
  sidebar_from: 2041,
  sidebar_width: 1000,
  narrowest: 200,
  widest: 7680,
}
