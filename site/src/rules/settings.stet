// Turns what's typed in the design's fields into a design.
import ./design {
  CardWidth, ColumnLimit, Conflict, Design, Measures, ProductCount, ScreenWidth, SidebarWidth,
  Spacing,
}

// `low` and `high` are what can be typed. A slider stops at `usual_high`, to be easier to aim.
pub table Setting | label: Str           | unit: Str | low: Int | high: Int | usual_high: Int {
  min_card        | "Minimum card width" | "px"      | 40       | 2000      | 500
  max_card        | "Maximum card width" | "px"      | 40       | 2000      | 500
  gap             | "Gap"                | "px"      | 0        | 500       | 64
  margin          | "Side margins"       | "px"      | 0        | 500       | 120
  max_columns     | "Most columns"       | ""        | 1        | 40        | 16
  products        | "Products"           | ""        | 1        | 500       | 100
  sidebar_from    | "Appears at"         | "px"      | 200      | 7680      | 2000
  sidebar_width   | "Sidebar width"      | "px"      | 40       | 1000      | 500
  narrowest       | "Narrowest"          | "px"      | 200      | 7680      | 1200
  widest          | "Widest"             | "px"      | 200      | 7680      | 3840
}

pub fn Setting.value_in(self, measures: Measures) -> Int {
  match self {
    :min_card => measures.tiers[0].min_card
    :max_card => measures.tiers[0].max_card
    :gap => measures.tiers[0].gap
    :margin => measures.tiers[0].margin
    :max_columns => measures.tiers[0].max_columns
    :products => measures.products
    :sidebar_from => measures.sidebar_from
    :sidebar_width => measures.sidebar_width
    :narrowest => measures.narrowest
    :widest => measures.widest
  }
}

// The measures with one setting changed, or none if the setting can't have that value.
pub fn Setting.set(self, take measures: Measures, value: Int) -> Measures? {
  claim (result is none) == (value < @low or value > @high)
  claim if result is some(changed) {
    changed.has_sidebar == (old measures).has_sidebar and every other: Setting {
      other.value_in(changed) == if other == self { value } else { other.value_in(old measures) }
    }
  }

  match self {
    :min_card => measures.tiers[0].min_card = try CardWidth.of(value)
    :max_card => measures.tiers[0].max_card = try CardWidth.of(value)
    :gap => measures.tiers[0].gap = try Spacing.of(value)
    :margin => measures.tiers[0].margin = try Spacing.of(value)
    :max_columns => measures.tiers[0].max_columns = try ColumnLimit.of(value)
    :products => measures.products = try ProductCount.of(value)
    :sidebar_from => measures.sidebar_from = try ScreenWidth.of(value)
    :sidebar_width => measures.sidebar_width = try SidebarWidth.of(value)
    :narrowest => measures.narrowest = try ScreenWidth.of(value)
    :widest => measures.widest = try ScreenWidth.of(value)
  }

  measures
}

// Reads a whole number, which may have "px" after it.
pub fn read_whole(text: Str) -> Int? {
  trimmed = text.trim()
  (trimmed.strip_suffix("px") else trimmed).trim().to_int()
}

// What's in the fields but not yet in the design. Entries that conflict wait here together, so a
// minimum can be raised past the maximum, and the maximum raised afterward.
pub type Entries { typed: Map<Setting, Text> = Map(), has_sidebar: Bool? = none }

pub fn Entries.new() -> Entries { Entries {} }

pub fn Entries.enter(edit self, setting: Setting, text: Str) { @typed[setting] = text }

// The sidebar's fields go away with it, so what was left in them does too.
pub fn Entries.switch_sidebar(edit self, is_on: Bool) {
  @has_sidebar = is_on
  if not is_on {
    @typed.retain((setting, _) => setting is not (:sidebar_from | :sidebar_width))
  }
}

pub fn Entries.text(self, setting: Setting, design: Design) -> Text {
  @typed.get(setting) else "{setting.value_in(design)}"
}

pub fn Entries.is_unreadable(self, setting: Setting) -> Bool {
  text = @typed.get(setting) else return false
  not (read_whole(text) is some(value) and setting.low <= value <= setting.high)
}

// The design with every readable entry in it.
pub fn Entries.applied_to(self, design: Design) -> Measures {
  var measures = Measures { ..design, has_sidebar: @has_sidebar else design.has_sidebar }
  for setting, text in @typed {
    value = read_whole(text) else continue
    measures = setting.set(copy measures, value) else continue
  }

  measures
}

// Returns the new design, unless the entries conflict. Only unreadable ones are then left waiting.
pub fn Entries.settle(edit self, design: Design) -> Design? {
  settled = try Design.of(@applied_to(design))
  unreadable = Setting.all.filter(setting => @is_unreadable(setting))
  @typed.retain((setting, _) => unreadable.has(setting))
  @has_sidebar = none
  settled
}

// The range has been set some other way, so what was left in its fields goes. If the other entries
// then don't conflict, they go too, since nothing would say that they aren't in the design.
pub fn Entries.drop_range(edit self, design: Design) {
  @typed.retain((setting, _) => setting is not (:narrowest | :widest))
  _ = @settle(design)
}

pub fn explain(conflict: Conflict, measures: Measures) -> Text {
  match conflict {
    :out_of_order(position) => {
      (earlier, later) = (measures.tiers[position - 1], measures.tiers[position])
      "Tier {position} starts at {earlier.start} px and tier {position + 1} at {later.start} px, but each has to start above the one before."
    }
    :cards_reversed(position) => {
      tier = measures.tiers[position]
      "The minimum card width{in_tier(measures, position)}, {tier.min_card} px, is over the maximum, {tier.max_card} px."
    }
    :range_reversed => "The narrowest screen has to be narrower than the widest."
    :no_room(screen) => {
      culprits = if measures.shows_sidebar(screen) { "sidebar and margins" } else { "margins" }
      place = in_tier(measures, measures.position_at(screen))
      "On a screen of {screen} px{place}, the {culprits} leave no room for a card."
    }
  }
}

// A design's only tier needs no name.
pub fn in_tier(measures: Measures, position: Int) -> Text {
  if measures.tiers.size == 1 { "" } else { " in tier {position + 1}" }
}
