// What a browser does with `sizes` and `srcset`, and why it then fetches the right image.
// test/real_images.py checks that Chromium does as this says.
part of sizes

// The card that the exported style sheet draws. A screen outside the range gets the columns, the
// sidebar and the tier of the nearest one inside it.
spec fn styled_card(survey: Survey, screen: Int) -> Int {
  design = survey.design
  nearest = lay_out(design, screen.clamp(design.narrowest, design.widest))
  shape = shape_of(design, nearest)
  most = card_limit(shape.tier, survey.with_widest_card().card)
  min(most, (screen - overhead(design, shape)) / nearest.columns)
}

// Inside the range, that's the card that the page shows.
pub proof fn style_sheet_draws_planned_card(survey: Survey, screen: Int) {
  require survey.design.covers(screen)
  claim styled_card(survey, screen) == lay_out(survey.design, screen).card
}

// On any screen, it's no wider than the nearest tier in use allows, or than some card in the range.
pub proof fn style_sheet_keeps_to_limits(survey: Survey, screen: ScreenWidth) {
  spec design = survey.design
  spec card = styled_card(survey, screen)
  claim card <= design.tier_at(Int(screen).clamp(design.narrowest, design.widest)).max_card
  claim any layout in survey.layouts { card <= layout.card }
}

// The sizes are written from the widest screen down, and the first whose `min-width` is met wins.
// The narrowest has no `min-width`.
spec fn in_force(sizes: [Run<Formula>], screen: Int) -> Formula? {
  narrowest = try sizes.first()
  sizes.last_where(size => size.from <= max(screen, narrowest.from))?.value
}

proof fn nearest_is_in_force(sizes: [Run<Formula>], first: Int, formulas: [Formula], screen: Int) {
  require formulas.size > 0 and are_runs_of(sizes, first, formulas) and are_in_order(sizes)
  claim in_force(sizes, screen) == formulas[(screen - first).clamp(0, formulas.size - 1)]
}

// Whether the image has a pixel for each device pixel in the formula's width, fraction and all.
spec fn looks_enough(image: Int, formula: Formula, screen: Int, density: Int) -> Bool {
  is_enough(image, formula.cap, density)
    or image * 1_000_000 * formula.columns >= (screen - formula.overhead) * density
}

// A browser takes the smallest image that looks enough, or else the largest.
spec fn fetched(
  sizes: [Run<Formula>],
  images: [ImageWidth],
  screen: Int,
  density: Int,
) -> ImageWidth? {
  formula = try in_force(sizes, screen)
  if images.first_where(image => looks_enough(image, formula, screen, density)) is some(image) {
    return image
  }

  images.last()
}

// The formula shares out the same row as the style sheet does for this layout.
spec fn shares_row(formula: Formula, design: Design, layout: Layout) -> Bool {
  formula.columns == layout.columns
    and formula.overhead == overhead(design, shape_of(design, layout))
}

// The formula's width is at least the card's, if there's room for a card at all.
spec fn is_no_narrower(formula: Formula, screen: Int, card: Int) -> Bool {
  formula.columns >= 1
    and (card <= 0 or (formula.cap >= card and screen - formula.overhead >= card * formula.columns))
}

// The formula's width is the card's, or less than a pixel over it.
spec fn rounds_to_card(formula: Formula, layout: Layout) -> Bool {
  room = layout.screen - formula.overhead
  formula.columns >= 1
    and formula.cap >= layout.card
    and room >= layout.card * formula.columns
    and (formula.cap == layout.card or room < (layout.card + 1) * formula.columns)
}

// And at these densities, that fraction never makes an image look too small.
spec fn is_faithful(
  formula: Formula,
  layout: Layout,
  images: [ImageWidth],
  densities: [Density],
) -> Bool {
  rounds_to_card(formula, layout) and every image in images {
    every density in densities {
      not is_enough(image, layout.card, density) or is_enough(image, formula.cap, density)
    }
  }
}

// A visitor with any width in the range, and any density up to the highest that's expected, gets an
// image with enough pixels. At an expected density, it's the very image that the page names.
pub proof fn visitor_gets_planned_image(
  survey: Survey,
  screens: [Screen],
  images: [ImageWidth],
  screen: Int,
  density: Density,
) {
  spec design = survey.design

  require is_ascending(images) and is_sharp(images, design, sharpest(design, screens))
  require design.covers(screen) and density <= sharpest(design, screens)

  spec densities = expected_densities(design, screens)
  spec card = lay_out(design, screen).card
  spec got = fetched(sizes_for(survey, images, densities), images, screen, density)
  claim got is some(image) and is_enough(image, card, density)
  claim if densities.has(density) { got == image_for(images, need(card, density)) }

  spec layout = lay_out(design, screen)
  spec sizes = sizes_for(survey, images, densities)
  if in_force(sizes, screen) is some(formula) {
    fetches_enough(formula, sizes, images, screen, card, density)
    if densities.has(density) {
      fetches_named(formula, sizes, layout, images, densities, density)
    }
  }
}

// So an expected screen in the range fetches the image in its row of the table, whether or not
// one's own widths are wanted, and whatever is typed for them.
pub proof fn expected_screen_gets_named_image(
  survey: Survey,
  screens: [Screen],
  budget: Budget,
  typed: Str?,
  screen: Screen,
) {
  spec design = survey.design

  require screens.has(screen) and design.covers(screen.width)

  spec images = lineup_for(typed, best_plans(survey, screens)[budget - 1], survey, screens).images
  spec sizes = sizes_for(survey, images, expected_densities(design, screens))
  claim image_for(images, need_on(design, screen)) is some(named)
    and fetched(sizes, images, screen.width, screen.density) == named

  visitor_gets_planned_image(survey, screens, images, screen.width, screen.density)
}

// No visitor gets a blurry card from the exported code, whether or not their screen is in the
// range.
pub proof fn no_screen_gets_a_blurry_card(
  survey: Survey,
  screens: [Screen],
  images: [ImageWidth],
  screen: ScreenWidth,
  density: Density,
) {
  spec design = survey.design

  require is_ascending(images) and is_sharp(images, design, sharpest(design, screens))
  require density <= sharpest(design, screens)

  spec sizes = sizes_for(survey, images, expected_densities(design, screens))
  spec card = styled_card(survey, screen)
  claim fetched(sizes, images, screen, density) is some(image) and is_enough(image, card, density)

  // Some image is enough, so the largest is.
  spec widest = survey.with_widest_card()
  prove card <= widest.card and widest == survey.at(widest.screen)
  prove any image in images { is_enough(image, widest.card, sharpest(design, screens)) }
  prove card * density <= widest.card * sharpest(design, screens)

  // And one that looks enough is enough.
  spec nearest = screen.clamp(design.narrowest, design.widest)
  prove in_force(sizes, nearest) is some(formula)
    and rounds_to_card(formula, lay_out(design, nearest))
    and shares_row(formula, design, lay_out(design, nearest))
  if in_force(sizes, screen) is some(formula) {
    prove shares_row(formula, design, lay_out(design, nearest))
    prove is_no_narrower(formula, screen, card)
    fetches_enough(formula, sizes, images, screen, card, density)
  }
}

proof fn fetches_enough(
  formula: Formula,
  sizes: [Run<Formula>],
  images: [ImageWidth],
  screen: Int,
  card: Int,
  density: Density,
) {
  require in_force(sizes, screen) == formula and is_no_narrower(formula, screen, card)
  require is_ascending(images) and any image in images { is_enough(image, card, density) }
  claim fetched(sizes, images, screen, density) is some(image) and is_enough(image, card, density)

  prove every image in images {
    if looks_enough(image, formula, screen, density) { is_enough(image, card, density) }
  }
}

// At an expected density, no image that's enough is passed over either.
proof fn fetches_named(
  formula: Formula,
  sizes: [Run<Formula>],
  layout: Layout,
  images: [ImageWidth],
  densities: [Density],
  density: Density,
) {
  spec got = fetched(sizes, images, layout.screen, density)

  require in_force(sizes, layout.screen) == formula
    and is_faithful(formula, layout, images, densities)
  require is_ascending(images) and layout.card <= 2000 and densities.has(density)
  require got is some(image) and is_enough(image, layout.card, density)

  claim got == image_for(images, need(layout.card, density))
}
