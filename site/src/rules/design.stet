// What a designer decides about the grid. Every length is in whole CSS pixels.
import json { Json }

pub const narrowest_possible = 200
pub const widest_possible = 7680  // This is an 8K monitor with no scaling.
pub const most_products = 500
pub const most_tiers = 4

pub type ScreenWidth = Int where narrowest_possible <= it <= widest_possible
pub type CardWidth = Int where 40 <= it <= 2000
pub type Spacing = Int where 0 <= it <= 500
pub type SidebarWidth = Int where 40 <= it <= 1000
pub type ColumnLimit = Int where 1 <= it <= 40
pub type ProductCount = Int where 1 <= it <= most_products

// The measures for the screens from `start` up to the pixel before the next tier's.
pub data Tier {
  start: ScreenWidth = narrowest_possible,
  min_card: CardWidth = 156,
  max_card: CardWidth = 280,
  gap: Spacing = 16,
  margin: Spacing = 16,
  max_columns: ColumnLimit = 10,
}

pub Tier is Json

// A tier is known by its position here, from 0. The page numbers them from 1.
pub type Tiers = List<Tier> where 1 <= it.size <= most_tiers and it[0].start == narrowest_possible

// Each of these makes sense by itself, though two of them may be in conflict.
pub data Measures {
  tiers: Tiers = [Tier {}],
  products: ProductCount = 24,
  has_sidebar: Bool = true,
  sidebar_from: ScreenWidth = 1024,
  sidebar_width: SidebarWidth = 260,
  narrowest: ScreenWidth = 320,
  widest: ScreenWidth = 2560,
}

pub Measures is Json {
  version = 2

  fn upgrade(take old: MeasuresV1) -> Measures {
    Measures {
      tiers: [
        Tier {
          min_card: old.min_card,
          max_card: old.max_card,
          gap: old.gap,
          margin: old.margin,
          max_columns: old.max_columns,
        },
      ],
      products: old.products,
      has_sidebar: old.has_sidebar,
      sidebar_from: old.sidebar_from,
      sidebar_width: old.sidebar_width,
      narrowest: old.narrowest,
      widest: old.widest,
    }
  }
}

// The measures as they were saved and linked before there were tiers.
data MeasuresV1 {
  min_card: CardWidth = 156,
  max_card: CardWidth = 280,
  gap: Spacing = 16,
  margin: Spacing = 16,
  max_columns: ColumnLimit = 10,
  products: ProductCount = 24,
  has_sidebar: Bool = true,
  sidebar_from: ScreenWidth = 1024,
  sidebar_width: SidebarWidth = 260,
  narrowest: ScreenWidth = 320,
  widest: ScreenWidth = 2560,
}

pub MeasuresV1 is Json

// `out_of_order` has the tier that doesn't start above the one before it.
pub type Conflict =
  | out_of_order(tier: Int)
  | cards_reversed(tier: Int)
  | range_reversed
  | no_room(screen: ScreenWidth)

// These measures can be laid out on every screen in their range.
pub type Design = Measures where it.conflict() is none

pub fn Measures.covers(self, screen: Int) -> Bool { @narrowest <= screen <= @widest }

pub fn Measures.shows_sidebar(self, screen: Int) -> Bool {
  @has_sidebar and screen >= @sidebar_from
}

// The position of the last tier that has started by this width.
pub fn Measures.position_at(self, screen: Int) -> Int {
  claim 0 <= result < @tiers.size
  claim result == 0 or @tiers[result].start <= screen
  claim every later in result + 1..@tiers.size { screen < @tiers[later].start }

  for position in reverse 1..@tiers.size {
    if @tiers[position].start <= screen { return position }
  }

  0
}

pub fn Measures.tier_at(self, screen: Int) -> Tier { @tiers[@position_at(screen)] }

// The width that's left for the cards and the gaps between them.
pub fn Measures.room(self, screen: ScreenWidth) -> Int {
  tier = @tier_at(screen)
  beside = if @shows_sidebar(screen) { @sidebar_width + tier.gap } else { 0 }
  screen - 2 * tier.margin - beside
}

pub fn Measures.conflict(self) -> Conflict? {
  // Measures are refused for these reasons, and for no others.
  claim (result is none)
    == ((every i in 1..@tiers.size { @tiers[i - 1].start < @tiers[i].start })
      and (every tier in @tiers { tier.min_card <= tier.max_card })
      and @narrowest < @widest
      and every screen in @narrowest..=@widest { @room(screen) > 0 })

  // The tier that's named is at fault, and the width that's named is the first with no room.
  claim match result {
    some(:out_of_order(i)) => 1 <= i < @tiers.size and @tiers[i].start <= @tiers[i - 1].start
    some(:cards_reversed(i)) => 0 <= i < @tiers.size and @tiers[i].min_card > @tiers[i].max_card
    some(:range_reversed) => @narrowest >= @widest
    some(:no_room(first)) => @covers(first)
      and @room(first) <= 0
      and every screen in @narrowest..first { @room(screen) > 0 }
    none => true
  }

  for i in 1..@tiers.size {
    if @tiers[i].start <= @tiers[i - 1].start { return :out_of_order(i) }
  }

  for i, tier in @tiers {
    if tier.min_card > tier.max_card { return :cards_reversed(i) }
  }

  if @narrowest >= @widest { return :range_reversed }

  // The room grows with the screen, except where a tier starts or the sidebar appears.
  tightest = @tiers.map(tier => tier.start) + [@narrowest, @sidebar_from]
  :no_room(try tightest.filter(screen => @covers(screen) and @room(screen) <= 0).min())
}
