// The words for what's wrong with a design.
import ./design { Conflict, Measures }

pub fn explain(conflict: Conflict, measures: Measures) -> Text {
  match conflict {
    :out_of_order(position) => {
      (earlier, later) = (measures.tiers[position - 1], measures.tiers[position])
      "Tier {position} starts at {earlier.start} px and tier {position + 1} at {later.start} px, but each has to start above the one before."
    }
    :cards_reversed(position) => {
      tier = measures.tiers[position]
      "The minimum card width{in_tier(measures, position)}, {tier.min_card} px, is over the maximum, {tier.max_card} px."
    }
    :range_reversed => "The narrowest screen has to be narrower than the widest."
    :no_room(screen) => {
      culprits = if measures.shows_sidebar(screen) { "sidebar and margins" } else { "margins" }
      place = in_tier(measures, measures.position_at(screen))
      "On a screen of {screen} px{place}, the {culprits} leave no room for a card."
    }
  }
}

// A design's only tier needs no name.
pub fn in_tier(measures: Measures, position: Int) -> Text {
  if measures.tiers.size == 1 { "" } else { " in tier {position + 1}" }
}
