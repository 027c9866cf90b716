// The design's fields, and the measure that each one stands for.
import ./design {
  CardWidth, ColumnLimit, Measures, ProductCount, ScreenWidth, SidebarWidth, Spacing,
}

// `low` and `high` are what can be typed. A slider stops at `usual_high`, to be easier to aim.
pub table Setting | label: Str | unit: Str | low: Int | high: Int | usual_high: Int
    | is_shared: Bool {
  start         | "Starts at"          | "px" | 200 | 7680 | 2560 | false
  min_card      | "Minimum card width" | "px" | 40  | 2000 | 500  | false
  max_card      | "Maximum card width" | "px" | 40  | 2000 | 500  | false
  gap           | "Gap"                | "px" | 0   | 500  | 64   | false
  margin        | "Side margins"       | "px" | 0   | 500  | 120  | false
  max_columns   | "Most columns"       | ""   | 1   | 40   | 16   | false
  products      | "Products"           | ""   | 1   | 500  | 100  | true
  sidebar_from  | "Appears at"         | "px" | 200 | 7680 | 2000 | true
  sidebar_width | "Sidebar width"      | "px" | 40  | 1000 | 500  | true
  narrowest     | "Narrowest"          | "px" | 200 | 7680 | 1200 | true
  widest        | "Widest"             | "px" | 200 | 7680 | 3840 | true
}

// A setting of the tier at this position. One that's shared is kept with the first tier, which
// never moves.
pub type Field { pub readonly setting: Setting, pub readonly tier: Int }
  claim @tier == 0 or not @setting.is_shared

pub fn Field.new(setting: Setting, tier: Int = 0) -> Field {
  Field { setting, tier: if setting.is_shared { 0 } else { tier } }
}

// The first tier's start can't be changed.
pub fn Field.is_in(self, measures: Measures) -> Bool {
  0 <= @tier < measures.tiers.size and (@tier > 0 or @setting != :start)
}

pub fn Field.value_in(self, measures: Measures) -> Int {
  require @is_in(measures)

  tier = measures.tiers[@tier]
  match @setting {
    :start => tier.start
    :min_card => tier.min_card
    :max_card => tier.max_card
    :gap => tier.gap
    :margin => tier.margin
    :max_columns => tier.max_columns
    :products => measures.products
    :sidebar_from => measures.sidebar_from
    :sidebar_width => measures.sidebar_width
    :narrowest => measures.narrowest
    :widest => measures.widest
  }
}

// The measures with one field changed, or none if they have no such field, or it can't have that
// value.
pub fn Field.set(self, measures: Measures, value: Int) -> Measures? {
  claim (result is none) == (not @is_in(measures) or value < @setting.low or value > @setting.high)
  claim if result is some(changed) {
    changed.has_sidebar == measures.has_sidebar
      and changed.tiers.size == measures.tiers.size
      and every other: Field {
        if other.is_in(measures) {
          other.value_in(changed) == if other == self { value } else { other.value_in(measures) }
        }
      }
  }

  if not @is_in(measures) { return none }

  var changed = copy measures, tier = measures.tiers[@tier]
  match @setting {
    :start => tier.start = try ScreenWidth.of(value)
    :min_card => tier.min_card = try CardWidth.of(value)
    :max_card => tier.max_card = try CardWidth.of(value)
    :gap => tier.gap = try Spacing.of(value)
    :margin => tier.margin = try Spacing.of(value)
    :max_columns => tier.max_columns = try ColumnLimit.of(value)
    :products => changed.products = try ProductCount.of(value)
    :sidebar_from => changed.sidebar_from = try ScreenWidth.of(value)
    :sidebar_width => changed.sidebar_width = try SidebarWidth.of(value)
    :narrowest => changed.narrowest = try ScreenWidth.of(value)
    :widest => changed.widest = try ScreenWidth.of(value)
  }

  changed.tiers[@tier] = tier
  changed
}
