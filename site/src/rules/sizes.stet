// The `sizes` of an exported image, which tell a browser how wide its card will be.
//
// `sizes` can't round down as the style sheet does. A card of 191 px may be given as 191.5, and at
// 3× a browser would then pass over the 573 px image that was made for it. So each formula is
// capped at the widest card that still gets the same images. `sizes="auto"` won't do instead, since
// it may measure the card before the style sheet has come.
import ./chooser { ImageWidth, is_ascending, is_sorted }
import ./design { Design, ScreenWidth, Tier }
import ./layout { Layout, lay_out }
import ./lineup { lineup_for }
import ./plan { Budget, best_plans, expected_densities, image_for, is_sharp, need_on, sharpest }
import ./runs { Run, are_in_order, are_runs_of, runs_of }
import ./screens { Density, Screen, card_served, is_enough, need }
import ./survey { Shape, Survey, shape_of }

part proofs/sizes

// This stands for `min(cap, (100vw - overhead) / columns)`, with the trim of screens.stet taken off
// the cap.
pub data Formula { cap: Int, overhead: Int, columns: Int }

// The width of everything in a row but the cards, with the margins at their least.
pub fn overhead(design: Design, shape: Shape) -> Int {
  sidebar = if shape.has_sidebar { design.sidebar_width + shape.tier.gap } else { 0 }
  2 * shape.tier.margin + sidebar + (shape.columns - 1) * shape.tier.gap
}

// The exported style sheet lets none of a tier's cards be wider than this, on any screen. Past the
// end of the range, there's no image for a card that outgrows the widest in it.
pub fn card_limit(tier: Tier, widest_card: Int) -> Int { min(tier.max_card, widest_card) }

// The formula for each stretch of widths, from the narrowest up.
pub fn sizes_for(survey: Survey, images: [ImageWidth], densities: [Density]) -> List<Run<Formula>> {
  spec design = survey.design
  claim never panics
  claim every screen in design.narrowest..=design.widest {
    in_force(result, screen) is some(formula)
      and is_faithful(formula, lay_out(design, screen), images, densities)
      and shares_row(formula, design, lay_out(design, screen))
  }

  // A visitor's screen may be outside the range.
  claim every screen: ScreenWidth {
    if screen < design.narrowest {
      in_force(result, screen) == in_force(result, design.narrowest)
    }
  }

  claim every screen: ScreenWidth {
    if screen > design.widest {
      in_force(result, screen) is some(formula)
        and formula.cap == card_limit(design.tier_at(design.widest), survey.with_widest_card().card)
        and shares_row(formula, design, lay_out(design, design.widest))
    }
  }

  limits = limits_of(images, densities)
  widest_card = survey.with_widest_card().card
  var formulas =
    survey.layouts.map(layout => formula_for(survey.design, layout, limits, widest_card))
  prove every i, formula in formulas { is_faithful(formula, survey.layouts[i], images, densities) }

  // Past the end of the range, the cards go on growing up to the style sheet's limit.
  last = formulas[formulas.size - 1]
  last_tier = survey.design.tier_at(survey.design.widest)
  formulas.push(Formula { ..last, cap: card_limit(last_tier, widest_card) })
  sizes = runs_of(survey.design.narrowest, formulas)
  prove every screen: ScreenWidth {
    in_force(sizes, screen) == formulas[(screen - design.narrowest).clamp(0, formulas.size - 1)]
  } by {
    nearest_is_in_force(sizes, design.narrowest, formulas, screen)
  }

  sizes
}

// The widest card that each image is enough for at each density, from the narrowest up.
fn limits_of(images: [ImageWidth], densities: [Density]) -> List<Int> {
  claim every image in images {
    every density in densities { result.has(card_served(image, density)) }
  }

  claim is_sorted(result)

  images.flat_map(image => densities.map(density => card_served(image, density))).sorted()
}

fn formula_for(design: Design, layout: Layout, limits: [Int], widest_card: Int) -> Formula {
  proved require is_sorted(limits)
    and design.covers(layout.screen)
    and layout == lay_out(design, layout.screen)
    and layout.card <= widest_card
  claim rounds_to_card(result, layout) and shares_row(result, design, layout)
  claim every limit in limits { limit < layout.card or result.cap <= limit }

  shape = shape_of(design, layout)
  most = card_limit(shape.tier, widest_card)
  next = limits.get(limits.partition_point(limit => limit < layout.card))
  Formula {
    cap: min(next else most, most),
    overhead: overhead(design, shape),
    columns: layout.columns,
  }
}
