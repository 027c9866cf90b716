// Turns what's typed in the design's fields into a design.
import ./design {
  CardWidth, ColumnLimit, Conflict, Design, Measures, ProductCount, ScreenWidth, SidebarWidth,
  Spacing,
}

// `low` and `high` are what can be typed. A slider stops at `usual_high`, to be easier to aim.
pub table Setting | label: Str | unit: Str | low: Int | high: Int | usual_high: Int
    | is_shared: Bool {
  start         | "Starts at"          | "px" | 200 | 7680 | 2560 | false
  min_card      | "Minimum card width" | "px" | 40  | 2000 | 500  | false
  max_card      | "Maximum card width" | "px" | 40  | 2000 | 500  | false
  gap           | "Gap"                | "px" | 0   | 500  | 64   | false
  margin        | "Side margins"       | "px" | 0   | 500  | 120  | false
  max_columns   | "Most columns"       | ""   | 1   | 40   | 16   | false
  products      | "Products"           | ""   | 1   | 500  | 100  | true
  sidebar_from  | "Appears at"         | "px" | 200 | 7680 | 2000 | true
  sidebar_width | "Sidebar width"      | "px" | 40  | 1000 | 500  | true
  narrowest     | "Narrowest"          | "px" | 200 | 7680 | 1200 | true
  widest        | "Widest"             | "px" | 200 | 7680 | 3840 | true
}

// A setting of the tier at this position. One that's shared is kept with the first tier, which
// never moves.
pub type Field { pub readonly setting: Setting, pub readonly tier: Int }
  claim @tier == 0 or not @setting.is_shared

pub fn Field.new(setting: Setting, tier: Int = 0) -> Field {
  Field { setting, tier: if setting.is_shared { 0 } else { tier } }
}

// The first tier's start can't be changed.
pub fn Field.is_in(self, measures: Measures) -> Bool {
  0 <= @tier < measures.tiers.size and (@tier > 0 or @setting != :start)
}

pub fn Field.value_in(self, measures: Measures) -> Int {
  require @is_in(measures)

  tier = measures.tiers[@tier]
  match @setting {
    :start => tier.start
    :min_card => tier.min_card
    :max_card => tier.max_card
    :gap => tier.gap
    :margin => tier.margin
    :max_columns => tier.max_columns
    :products => measures.products
    :sidebar_from => measures.sidebar_from
    :sidebar_width => measures.sidebar_width
    :narrowest => measures.narrowest
    :widest => measures.widest
  }
}

// The measures with one field changed, or none if they have no such field, or it can't have that
// value.
pub fn Field.set(self, measures: Measures, value: Int) -> Measures? {
  claim (result is none) == (not @is_in(measures) or value < @setting.low or value > @setting.high)
  claim if result is some(changed) {
    changed.has_sidebar == measures.has_sidebar
      and changed.tiers.size == measures.tiers.size
      and every other: Field {
        if other.is_in(measures) {
          other.value_in(changed) == if other == self { value } else { other.value_in(measures) }
        }
      }
  }

  if not @is_in(measures) { return none }

  var changed = copy measures, tier = measures.tiers[@tier]
  match @setting {
    :start => tier.start = try ScreenWidth.of(value)
    :min_card => tier.min_card = try CardWidth.of(value)
    :max_card => tier.max_card = try CardWidth.of(value)
    :gap => tier.gap = try Spacing.of(value)
    :margin => tier.margin = try Spacing.of(value)
    :max_columns => tier.max_columns = try ColumnLimit.of(value)
    :products => changed.products = try ProductCount.of(value)
    :sidebar_from => changed.sidebar_from = try ScreenWidth.of(value)
    :sidebar_width => changed.sidebar_width = try SidebarWidth.of(value)
    :narrowest => changed.narrowest = try ScreenWidth.of(value)
    :widest => changed.widest = try ScreenWidth.of(value)
  }

  changed.tiers[@tier] = tier
  changed
}

// Reads a whole number, which may have "px" after it.
pub fn read_whole(text: Str) -> Int? {
  trimmed = text.trim()
  (trimmed.strip_suffix("px") else trimmed).trim().to_int()
}

// What's in the fields but not yet in the design. Entries that conflict wait here together, so a
// minimum can be raised past the maximum, and the maximum raised afterward.
pub type Entries { typed: Map<Field, Text> = Map(), has_sidebar: Bool? = none }

pub fn Entries.new() -> Entries { Entries {} }

pub fn Entries.enter(edit self, field: Field, text: Str) { @typed[field] = text }

// The sidebar's fields go away with it, so what was left in them does too.
pub fn Entries.switch_sidebar(edit self, is_on: Bool) {
  @has_sidebar = is_on
  if not is_on {
    @typed.retain((field, _) => field.setting is not (:sidebar_from | :sidebar_width))
  }
}

pub fn Entries.text(self, field: Field, design: Design) -> Text {
  @typed.get(field) else "{field.value_in(design)}"
}

pub fn Entries.unreadable(self) -> List<Field> {
  var found = List<Field>()
  for field, text in @typed {
    is_readable =
      read_whole(text) is some(value) and field.setting.low <= value <= field.setting.high
    if not is_readable { found.push(field) }
  }

  found
}

// The design with every readable entry in it.
pub fn Entries.applied_to(self, design: Design) -> Measures {
  var measures = Measures { ..design, has_sidebar: @has_sidebar else design.has_sidebar }
  for field, text in @typed {
    value = read_whole(text) else continue
    measures = field.set(measures, value) else continue
  }

  measures
}

// Returns the new design, unless the entries conflict. Only unreadable ones are then left waiting.
pub fn Entries.settle(edit self, design: Design) -> Design? {
  settled = try Design.of(@applied_to(design))
  unreadable = @unreadable()
  @typed.retain((field, _) => unreadable.has(field))
  @has_sidebar = none
  settled
}

// The range has been set some other way, so what was left in its fields goes. If the other entries
// then don't conflict, they go too, since nothing would say that they aren't in the design.
pub fn Entries.drop_range(edit self, design: Design) {
  @typed.retain((field, _) => field.setting is not (:narrowest | :widest))
  _ = @settle(design)
}

// A tier has been put in at this position, or taken out from it. Entries follow their own tiers,
// and then go as they do when the range is set.
pub fn Entries.add_tier(edit self, position: Int, design: Design) {
  @renumber(tier => if tier >= position { tier + 1 } else { tier })
  _ = @settle(design)
}

pub fn Entries.remove_tier(edit self, position: Int, design: Design) {
  @typed.retain((field, _) => field.tier != position)
  @renumber(tier => if tier > position { tier - 1 } else { tier })
  _ = @settle(design)
}

fn Entries.renumber(edit self, moved: fn(Int) -> Int) {
  var typed = Map<Field, Text>()
  for field, text in @typed { typed[Field(field.setting, tier: moved(field.tier))] = text }
  @typed = typed
}

pub fn explain(conflict: Conflict, measures: Measures) -> Text {
  match conflict {
    :out_of_order(position) => {
      (earlier, later) = (measures.tiers[position - 1], measures.tiers[position])
      "Tier {position} starts at {earlier.start} px and tier {position + 1} at {later.start} px, but each has to start above the one before."
    }
    :cards_reversed(position) => {
      tier = measures.tiers[position]
      "The minimum card width{in_tier(measures, position)}, {tier.min_card} px, is over the maximum, {tier.max_card} px."
    }
    :range_reversed => "The narrowest screen has to be narrower than the widest."
    :no_room(screen) => {
      culprits = if measures.shows_sidebar(screen) { "sidebar and margins" } else { "margins" }
      place = in_tier(measures, measures.position_at(screen))
      "On a screen of {screen} px{place}, the {culprits} leave no room for a card."
    }
  }
}

// A design's only tier needs no name.
pub fn in_tier(measures: Measures, position: Int) -> Text {
  if measures.tiers.size == 1 { "" } else { " in tier {position + 1}" }
}
