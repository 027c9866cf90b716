// The CSS and HTML that put a design and its images on a real page.
import ./chooser { ImageWidth }
import ./design { Design, Tier }
import ./runs { Run }
import ./screens { Density, trimmed_text }
import ./sizes { Formula, card_limit, overhead, sizes_for }
import ./survey { Band, Survey }

// The style sheet rounds lengths down to whole pixels. Under zoom, one can be just short of whole,
// and would lose a pixel without these three allowances. test/real_zoomed_layouts.py needs each.

// Chromium lays out in 64ths of a pixel, and lets `min-width` hold one of them early. `--screen`
// has to round up by just that much, or a window could get one width's columns and another's cards.
const query_slack = "1px / 64"

// A zoomed length is a 32-bit float, so a sum can be off by about a thousandth of a pixel, which
// the CSS calls a hair. This is well over that, and far too little to add a pixel to an exact sum.
const sum_slack = "0.01px"

// `--fit` starts from the grid's real width and not from `--screen`, so it needs both of the
// others. They come to 0.026 px, which is rounded up.
const fit_slack = "0.03px"

// Each band has a media query. A grid that used `auto-fill` would give cards fractions of a pixel.
pub fn style_sheet(survey: Survey) -> Text {
  design = survey.design
  bands = survey.bands()
  widest_card = survey.with_widest_card().card
  var css = base_rules(design, bands[0], widest_card)
  for band in bands[1..] {
    tier = band.value.tier
    if band.from == tier.start { css.add("\n\n" + tier_rules(tier, widest_card)) }
    css.add("\n@media (min-width: {band.from}px) \{ .shop \{ {variables(design, band)} } }")
  }

  if bands.first_where(band => band.value.has_sidebar) is some(first) {
    css.add("\n\n" + sidebar_rules(design, is_always_shown: first.from == design.narrowest))
  }

  css
}

fn variables(design: Design, band: Band) -> Text {
  "--columns: {band.value.columns}; --overhead: {overhead(design, band.value)}px;"
}

fn base_rules(design: Design, first: Band, widest_card: Int) -> Text {
  tier = first.value.tier
  """
    /* Made for screens of {design.narrowest} to {design.widest} px. Any other gets the nearest layout, which may not suit it. */
    .shop \{
      {variables(design, first)}
      /* Under zoom, this is the whole width that the media queries take the window for. */
      --screen: round(down, 100vw + {query_slack}, 1px);
      --room: calc(var(--screen) + {sum_slack} - var(--overhead)); /* Sums can come out a hair short. */
      /* The images are made for cards of up to {widest_card}px. */
      --card: {card_width(tier, widest_card)};
      --spare: calc(var(--room) - (100vw - 100%) - var(--columns) * var(--card));
      display: flex;
      gap: {tier.gap}px;
      margin-inline-start: {margin_width(tier)};
    }
    .cards \{
      /* This is only under --card where the margins are too narrow to hold a scroll bar. */
      --fit: {fitting_width(tier)};
      flex: 1;
      min-width: 0;
      display: grid;
      grid-template-columns: repeat(var(--columns), min(var(--card), var(--fit)));
      gap: {tier.gap}px;
    }
    .cards img \{ width: 100%; height: auto; }

    """
}

// These replace all that the base rules took from the range's first tier.
fn tier_rules(tier: Tier, widest_card: Int) -> Text {
  """
    @media (min-width: {tier.start}px) \{
      .shop \{
        --card: {card_width(tier, widest_card)};
        gap: {tier.gap}px;
        margin-inline-start: {margin_width(tier)};
      }
      .cards \{
        --fit: {fitting_width(tier)};
        gap: {tier.gap}px;
      }
    }
    """
}

fn card_width(tier: Tier, widest_card: Int) -> Text {
  "min({card_limit(tier, widest_card)}px, round(down, var(--room) / var(--columns), 1px))"
}

fn margin_width(tier: Tier) -> Text {
  "max(0px, {tier.margin}px + round(down, var(--spare) / 2, 1px))"
}

fn fitting_width(tier: Tier) -> Text {
  "round(down, (100% + {tier.gap}px + {fit_slack}) / var(--columns) - {tier.gap}px, 1px)"
}

fn sidebar_rules(design: Design, is_always_shown: Bool = false) -> Text {
  shown = ".sidebar \{ flex: none; box-sizing: border-box; width: {design.sidebar_width}px; }"
  if is_always_shown { return shown }

  // This is the band's own query. Under zoom, `width <` can hold at the same time as `min-width`.
  "{shown}\n@media not (min-width: {design.sidebar_from}px) \{ .sidebar \{ display: none; } }"
}

// At these densities, a browser fetches just the image that `plan.image_for` names.
pub fn markup(survey: Survey, images: [ImageWidth], densities: [Density]) -> Text {
  design = survey.design
  largest = images.max() else panic("a plan has an image")
  sources = images.map(image => "product-{image}.jpg {image}w")
  entries = sizes_for(survey, images, densities).reversed().map(size => size_text(design, size))
  sidebar = if survey.layouts.any(layout => layout.has_sidebar()) {
    "\n  <aside class=\"sidebar\"></aside>"
  } else {
    ""
  }

  """
    <div class="shop">{sidebar}
      <div class="cards">
        <img alt="" loading="lazy" src="product-{largest}.jpg" width="{largest}" height="{largest}"
          srcset="{sources.join(",\n        ")}"
          sizes="{entries.join(",\n        ")}">
      </div>
    </div>
    """
}

fn size_text(design: Design, size: Run<Formula>) -> Text {
  formula = size.value
  width = "min({trimmed_text(formula.cap)}px, (100vw - {formula.overhead}px) / {formula.columns})"
  if size.from == design.narrowest { width } else { "(min-width: {size.from}px) {width}" }
}
