// The image widths for a design and its expected screens.
import ./chooser {
  Demand, ImageWidth, best_choices, is_ascending, is_in_order, is_sorted, sent, served, serves,
}
import ./design { Design }
import ./layout { lay_out }
import ./screens { Density, Screen, is_enough, need, plain_density }
import ./survey { Survey }

part proofs/plan

pub const most_images = 8

pub type Budget = Int where 1 <= it <= most_images

// A screen outside the design's range has no layout, so it's left out.
pub fn counted(design: Design, screens: [Screen]) -> List<Screen> {
  screens.filter(screen => design.covers(screen.width))
}

pub fn need_on(design: Design, screen: Screen) -> ImageWidth {
  require design.covers(screen.width)
  spec card = lay_out(design, screen.width).card
  claim is_enough(result, card, screen.density) and not is_enough(result - 1, card, screen.density)

  need(lay_out(design, screen.width).card, screen.density)
}

// The density that images have to be ready for, at every width.
pub fn sharpest(design: Design, screens: [Screen]) -> Density {
  claim result >= 1_000_000
  claim every screen in screens {
    if design.covers(screen.width) { screen.density <= result }
  }

  claim result == 1_000_000
    or any screen in screens { design.covers(screen.width) and screen.density == result }

  var found = plain_density
  for screen in screens {
    if design.covers(screen.width) and screen.density > found { found = screen.density }
  }

  found
}

// The densities at which the page says which image a card gets, from the lowest up.
pub fn expected_densities(design: Design, screens: [Screen]) -> List<Density> {
  claim result.has(sharpest(design, screens))
  claim every screen in screens {
    if design.covers(screen.width) { result.has(screen.density) }
  }

  found = counted(design, screens).map(screen => screen.density) + [sharpest(design, screens)]
  Set.of(found).map(it => it).sorted()
}

// The image that a card gets, or none if they're all too small.
pub fn image_for(images: [ImageWidth], needed: Int) -> ImageWidth? {
  claim (result is none) == every image in images { image < needed }
  claim if result is some(found) { found >= needed and found == served(images, needed) }
  claim if is_sorted(images) and result is some(found) {
    every image in images { image < needed or image >= found }
  }

  images.first_where(image => image >= needed)
}

// At every width in the range, and not just the expected ones, the card has an image with enough
// pixels for any density up to this one.
pub spec fn is_sharp(images: [ImageWidth], design: Design, top_density: Density) -> Bool {
  every screen in design.narrowest..=design.widest {
    any image in images { is_enough(image, lay_out(design, screen).card, top_density) }
  }
}

// The pixels that are sent and not needed, for one card on each expected visit.
pub spec fn waste(images: [ImageWidth], design: Design, screens: [Screen]) -> Int {
  screens.sum(screen => if design.covers(screen.width) {
    needed = Int(need_on(design, screen))
    screen.visits * (served(images, needed) * served(images, needed) - needed * needed)
  } else {
    0
  })
}

pub spec fn needed_pixels(design: Design, screens: [Screen]) -> Int {
  screens.sum(screen => if design.covers(screen.width) {
    screen.visits * need_on(design, screen) * need_on(design, screen)
  } else {
    0
  })
}

pub spec fn is_best_plan(
  images: [ImageWidth],
  design: Design,
  screens: [Screen],
  budget: Int,
) -> Bool {
  images.size <= budget
    and is_ascending(images)
    and is_sharp(images, design, sharpest(design, screens))
    and every rival: List<ImageWidth> {
      if rival.size <= budget and is_sharp(rival, design, sharpest(design, screens)) {
        waste(images, design, screens) <= waste(rival, design, screens)
      }
    }
}

// The best image widths for each budget, beginning with a budget of one.
pub fn best_plans(survey: Survey, screens: [Screen]) -> List<List<ImageWidth>> {
  claim result.size == most_images
  claim every i, images in result { is_best_plan(images, survey.design, screens, i + 1) }

  demands = demands_of(survey, screens)
  proof demands_stand_for_screens(demands, survey, screens)
  best_choices(demands, most_images).map(choice => choice.images)
}

// The largest image that any width in the range can call for.
pub fn ceiling(survey: Survey, screens: [Screen]) -> ImageWidth {
  claim every screen in survey.design.narrowest..=survey.design.widest {
    is_enough(result, lay_out(survey.design, screen).card, sharpest(survey.design, screens))
  }

  claim any screen in survey.design.narrowest..=survey.design.widest {
    not is_enough(result - 1, lay_out(survey.design, screen).card, sharpest(survey.design, screens))
  }

  need(survey.with_widest_card().card, sharpest(survey.design, screens))
}

// The ceiling goes in as a demand with no visits, so it's served but has no say in the waste.
fn demands_of(survey: Survey, screens: [Screen]) -> List<Demand> {
  claim is_in_order(result)
  claim is_permutation(
    result,
    expected_demands(survey.design, screens)
      + [Demand { need: ceiling(survey, screens), visits: 0 }],
  )

  var demands = expected_demands(survey.design, screens)
  demands.push(Demand { need: ceiling(survey, screens), visits: 0 })
  demands.sort_by(demand => demand.need)
  demands
}

fn expected_demands(design: Design, screens: [Screen]) -> List<Demand> {
  counted(design, screens)
    .map(screen => Demand { need: need_on(design, screen), visits: screen.visits })
}
