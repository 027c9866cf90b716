// Which widths each tier has, and how one is added or removed.
import ./design { Design, Measures, ScreenWidth, Tier, most_tiers, widest_possible }

pub type NotAdded = too_many | already_starts

pub fn last_width(design: Design, position: Int) -> Int {
  require 0 <= position < design.tiers.size

  if design.tiers.get(position + 1) is some(next) { next.start - 1 } else { widest_possible }
}

// The first and last of the tier's widths that are in the range, or none if it's unused.
pub fn widths_in_use(design: Design, position: Int) -> (Int, Int)? {
  require 0 <= position < design.tiers.size
  claim every screen: Int {
    (result is some((from, to)) and from <= screen <= to)
      == (design.covers(screen) and design.position_at(screen) == position)
  }

  claim if result is some((from, to)) { from <= to }

  first = max(Int(design.tiers[position].start), design.narrowest)
  last = min(last_width(design, position), design.widest)
  if first <= last { (first, last) } else { none }
}

// The design with a new tier that starts at this width, as a copy of the one there.
pub fn with_tier_from(design: Design, start: ScreenWidth) -> Design {
  claim never panics
  claim fails == (design.tiers.size == most_tiers or any it in design.tiers { it.start == start })
  claim if succeeds {
    result == Measures { ..design, tiers: result.tiers }
      and result.tiers.size == design.tiers.size + 1
      and result.tier_at(start).start == start
      and every tier in design.tiers { result.tiers.has(tier) }
  }

  // No width's measures change.
  claim if succeeds {
    every screen: ScreenWidth { is_alike(result.tier_at(screen), design.tier_at(screen)) }
  }

  if design.tiers.size == most_tiers { fail NotAdded.too_many }
  position = design.position_at(start)
  if design.tiers[position].start == start { fail NotAdded.already_starts }

  var tiers: List<Tier> = copy design.tiers
  tiers.insert(position + 1, Tier { ..design.tiers[position], start })
  Measures { ..design, tiers }
}

spec fn is_alike(one: Tier, other: Tier) -> Bool { one == Tier { ..other, start: one.start } }

// The design with this tier's widths given to the one before. That may leave no room for a card.
pub fn without_tier(design: Design, position: Int) -> Measures {
  require 1 <= position < design.tiers.size
  claim never panics
  claim result == Measures { ..design, tiers: result.tiers }
  claim result.tiers.size == design.tiers.size - 1
  claim every screen: ScreenWidth {
    had = design.position_at(screen)
    result.tier_at(screen) == design.tiers[if had == position { position - 1 } else { had }]
  }

  claim result.conflict() is (none | some(:no_room(_)))

  var tiers: List<Tier> = copy design.tiers
  _ = tiers.remove(position)
  Measures { ..design, tiers }
}
