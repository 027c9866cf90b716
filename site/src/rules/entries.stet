// Turns what's typed in the design's fields into a design.
import ./design { Design, Measures }
import ./reading { read_whole }
import ./settings { Field }

// What's in the fields but not yet in the design. Entries that conflict wait here together, so a
// minimum can be raised past the maximum, and the maximum raised afterward.
pub type Entries { typed: Map<Field, Text> = Map(), has_sidebar: Bool? = none }

pub fn Entries.new() -> Entries { Entries {} }

pub fn Entries.enter(edit self, field: Field, text: Str) { @typed[field] = text }

// The sidebar's fields go away with it, so what was left in them does too.
pub fn Entries.switch_sidebar(edit self, is_on: Bool) {
  @has_sidebar = is_on
  if not is_on {
    @typed.retain((field, _) => field.setting is not (:sidebar_from | :sidebar_width))
  }
}

pub fn Entries.text(self, field: Field, design: Design) -> Text {
  @typed.get(field) else "{field.value_in(design)}"
}

pub fn Entries.unreadable(self) -> List<Field> {
  var found = List<Field>()
  for field, text in @typed {
    is_readable =
      read_whole(text) is some(value) and field.setting.low <= value <= field.setting.high
    if not is_readable { found.push(field) }
  }

  found
}

// The design with every readable entry in it.
pub fn Entries.applied_to(self, design: Design) -> Measures {
  var measures = Measures { ..design, has_sidebar: @has_sidebar else design.has_sidebar }
  for field, text in @typed {
    value = read_whole(text) else continue
    measures = field.set(measures, value) else continue
  }

  measures
}

// Returns the new design, unless the entries conflict. Only unreadable ones are then left waiting.
pub fn Entries.settle(edit self, design: Design) -> Design? {
  settled = try Design.of(@applied_to(design))
  @keep_only_unreadable()
  settled
}

// A change that a button makes straight to the design. A tier is known by its position.
pub type Reshaping = range_set | tier_added(Int) | tier_removed(Int)

// `design` has had the change. Entries stay with their tiers, and those for what's gone or been
// replaced go.
pub fn Entries.follow(edit self, change: Reshaping, design: Design) {
  match change {
    :range_set => @typed.retain((field, _) => field.setting is not (:narrowest | :widest))
    :tier_added(position) => @renumber(tier => if tier >= position { tier + 1 } else { tier })
    :tier_removed(position) => {
      @typed.retain((field, _) => field.tier != position)
      @renumber(tier => if tier > position { tier - 1 } else { tier })
    }
  }

  // If the rest no longer conflict, nothing would say that they aren't in the design.
  if @applied_to(design).conflict() is none { @keep_only_unreadable() }
}

fn Entries.keep_only_unreadable(edit self) {
  unreadable = @unreadable()
  @typed.retain((field, _) => unreadable.has(field))
  @has_sidebar = none
}

fn Entries.renumber(edit self, moved: fn(Int) -> Int) {
  var typed = Map<Field, Text>()
  for field, text in @typed { typed[Field(field.setting, tier: moved(field.tier))] = text }
  @typed = typed
}
