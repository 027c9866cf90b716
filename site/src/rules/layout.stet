// How a design is laid out on one screen.
import ./design { Design, ScreenWidth, Tier }

// From left to right, a screen has a margin, the sidebar and a gap if there's a sidebar, the cards
// with a gap between each two, and another margin.
pub type Layout {
  pub readonly screen: ScreenWidth,
  pub readonly left_margin: Int,
  pub readonly sidebar: Int,
  pub readonly columns: Int,
  pub readonly card: Int,
  pub readonly gap: Int,
  pub readonly right_margin: Int,
}
  claim @left_margin + @sidebar + @columns * @card + @gap_count() * @gap + @right_margin == @screen
  claim @columns >= 1 and @card >= 1
  claim @left_margin >= 0 and @sidebar >= 0 and @gap >= 0 and @right_margin >= 0

pub fn Layout.has_sidebar(self) -> Bool { @sidebar > 0 }

pub fn Layout.gap_count(self) -> Int {
  if @sidebar > 0 { @columns } else { @columns - 1 }
}

// Whether so many cards of this width fit side by side, with the sidebar and the tier's margins.
pub spec fn fits(design: Design, screen: Int, columns: Int, card: Int) -> Bool {
  tier = design.tier_at(screen)
  has_sidebar = design.has_sidebar and screen >= design.sidebar_from
  sidebar = if has_sidebar { design.sidebar_width + tier.gap } else { 0 }
  2 * tier.margin + sidebar + columns * card + (columns - 1) * tier.gap <= screen
}

// The cards all have one width, so the pixels that they can't share go to the margins.
pub fn lay_out(design: Design, screen: ScreenWidth) -> Layout {
  spec own = design.tier_at(screen)

  require design.covers(screen)
  claim never panics
  claim result.screen == screen and result.gap == own.gap
  claim result.sidebar
    == if design.has_sidebar and screen >= design.sidebar_from { design.sidebar_width } else { 0 }
  claim own.margin <= result.left_margin <= result.right_margin <= result.left_margin + 1

  // There are as many columns as fit, up to the tier's limit.
  claim result.columns <= own.max_columns
  claim result.columns == own.max_columns
    or not fits(design, screen, result.columns + 1, own.min_card)

  // The cards are as wide as fits, up to the maximum. One is only under the minimum if it's alone
  // in its row, and the minimum doesn't fit.
  claim result.card <= own.max_card
  claim result.card == own.max_card or not fits(design, screen, result.columns, result.card + 1)
  claim (result.card < own.min_card) == not fits(design, screen, 1, own.min_card)
  claim result.card >= own.min_card or result.columns == 1

  tier = design.tier_at(screen)
  room = design.room(screen)
  columns = ((room + tier.gap) / (tier.min_card + tier.gap)).clamp(1, tier.max_columns)
  for_cards = room - (columns - 1) * tier.gap
  card = min(for_cards / columns, tier.max_card)
  spare = for_cards - columns * card

  Layout {
    screen,
    left_margin: tier.margin + spare / 2,
    sidebar: if design.shows_sidebar(screen) { design.sidebar_width } else { 0 },
    columns,
    card,
    gap: tier.gap,
    right_margin: tier.margin + spare - spare / 2,
  }
}

// Where a column begins, from the left edge of the screen.
pub fn Layout.column_left(self, column: Int) -> Int {
  // What's to its right fills the rest of the screen.
  claim result + (@columns - column) * (@card + @gap) - @gap + @right_margin == @screen

  first = if @has_sidebar() { @left_margin + @sidebar + @gap } else { @left_margin }
  first + column * (@card + @gap)
}

// Inside a tier, and apart from where the sidebar appears, one more pixel adds one column or none,
// and cards only get narrower when a column is added. The sidebar never adds one.
pub proof fn one_pixel_wider(design: Design, screen: ScreenWidth) {
  require design.narrowest <= screen < design.widest
  require design.position_at(screen) == design.position_at(screen + 1)

  spec before = lay_out(design, screen)
  spec after = lay_out(design, screen + 1)
  spec sidebar_appears = design.has_sidebar and screen + 1 == design.sidebar_from
  claim if sidebar_appears { after.columns <= before.columns }
  claim if not sidebar_appears {
    after.columns == before.columns + 1
      or (after.columns == before.columns and after.card >= before.card)
  }
}

// With the same tier and sidebar, a wider screen never has fewer columns.
pub proof fn columns_only_grow(design: Design, narrower: ScreenWidth, wider: ScreenWidth) {
  require design.narrowest <= narrower <= wider <= design.widest
  require design.position_at(narrower) == design.position_at(wider)
  require design.shows_sidebar(narrower) == design.shows_sidebar(wider)
  claim lay_out(design, narrower).columns <= lay_out(design, wider).columns
}

// A width's layout is what any design with the same sidebar and the same measures at that width
// would give, such as one with only that tier. So no other tier has a say in it.
pub proof fn only_own_tier_matters(design: Design, other: Design, screen: ScreenWidth) {
  require design.covers(screen) and other.covers(screen)
  require other.tier_at(screen)
    == Tier { ..design.tier_at(screen), start: other.tier_at(screen).start }
  require (other.has_sidebar, other.sidebar_from, other.sidebar_width)
    == (design.has_sidebar, design.sidebar_from, design.sidebar_width)
  claim lay_out(design, screen) == lay_out(other, screen)
}
