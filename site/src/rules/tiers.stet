// Which widths each tier has.
import ./design { Design, widest_possible }

pub fn last_width(design: Design, position: Int) -> Int {
  require 0 <= position < design.tiers.size

  if design.tiers.get(position + 1) is some(next) { next.start - 1 } else { widest_possible }
}

// The first and last of the tier's widths that are in the range, or none if it's unused.
pub fn widths_in_use(design: Design, position: Int) -> (Int, Int)? {
  require 0 <= position < design.tiers.size
  claim every screen: Int {
    (result is some((from, to)) and from <= screen <= to)
      == (design.covers(screen) and design.position_at(screen) == position)
  }

  claim if result is some((from, to)) { from <= to }

  first = max(Int(design.tiers[position].start), design.narrowest)
  last = min(last_width(design, position), design.widest)
  if first <= last { (first, last) } else { none }
}
