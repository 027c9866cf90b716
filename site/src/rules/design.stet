// What a designer decides about the grid. Every length is in whole CSS pixels.
import json { Json }

pub const widest_possible = 7680  // This is an 8K monitor with no scaling.
pub const most_products = 500

pub type ScreenWidth = Int where 200 <= it <= widest_possible
pub type CardWidth = Int where 40 <= it <= 2000
pub type Spacing = Int where 0 <= it <= 500
pub type SidebarWidth = Int where 40 <= it <= 1000
pub type ColumnLimit = Int where 1 <= it <= 40
pub type ProductCount = Int where 1 <= it <= most_products

// Each of these makes sense by itself, though two of them may be in conflict.
pub data Measures {
  min_card: CardWidth = 156,
  max_card: CardWidth = 280,
  gap: Spacing = 16,
  margin: Spacing = 16,
  max_columns: ColumnLimit = 10,
  products: ProductCount = 24,
  has_sidebar: Bool = true,
  sidebar_from: ScreenWidth = 1024,
  sidebar_width: SidebarWidth = 260,
  narrowest: ScreenWidth = 320,
  widest: ScreenWidth = 2560,
}

pub Measures is Json

pub type Conflict = cards_reversed | range_reversed | no_room(screen: Int)

// These measures can be laid out on every screen in their range.
pub type Design = Measures where it.conflict() is none

pub fn Measures.covers(self, screen: Int) -> Bool { @narrowest <= screen <= @widest }

pub fn Measures.shows_sidebar(self, screen: Int) -> Bool {
  @has_sidebar and screen >= @sidebar_from
}

// The width that's left for the cards and the gaps between them.
pub fn Measures.room(self, screen: ScreenWidth) -> Int {
  beside = if @shows_sidebar(screen) { @sidebar_width + @gap } else { 0 }
  screen - 2 * @margin - beside
}

pub fn Measures.conflict(self) -> Conflict? {
  // Measures are refused for these reasons, and for no others.
  claim (result is none)
    == (@min_card <= @max_card
      and @narrowest < @widest
      and every screen in @narrowest..=@widest { @room(screen) > 0 })

  if @min_card > @max_card { return :cards_reversed }
  if @narrowest >= @widest { return :range_reversed }

  // The room grows with the screen, except where the sidebar appears.
  if @room(@narrowest) <= 0 { return :no_room(@narrowest) }
  if @covers(@sidebar_from) and @room(@sidebar_from) <= 0 { return :no_room(@sidebar_from) }
  none
}
