// Why the chooser's best choice is the best plan.
part of plan

proof fn served_is_first(images: [ImageWidth], needed: Int) {
  claim if images.first_where(image => image >= needed) is some(found) {
    found == served(images, needed)
  }
}

// The chooser sees only demands. For any images, those tell it just what the screens would.
proof fn demands_stand_for_screens(demands: [Demand], survey: Survey, screens: [Screen]) {
  spec design = survey.design

  require is_permutation(
    demands,
    expected_demands(design, screens) + [Demand { need: ceiling(survey, screens), visits: 0 }],
  )

  claim every images: List<ImageWidth> {
    serves(images, demands) == is_sharp(images, design, sharpest(design, screens))
  } by {
    serving_is_sharpness(images, demands, survey, screens)
  }

  claim every images: List<ImageWidth> {
    sent(images, demands) == waste(images, design, screens) + needed_pixels(design, screens)
  } by {
    sent_is_waste_and_need(images, design, screens)
  }
}

proof fn serving_is_sharpness(
  images: [ImageWidth],
  demands: [Demand],
  survey: Survey,
  screens: [Screen],
) {
  spec design = survey.design

  require is_permutation(
    demands,
    expected_demands(design, screens) + [Demand { need: ceiling(survey, screens), visits: 0 }],
  )

  claim serves(images, demands) == is_sharp(images, design, sharpest(design, screens))

  top = ceiling(survey, screens)
  prove every screen in counted(design, screens) { need_on(design, screen) <= top } by {
    prove lay_out(design, screen.width).card * screen.density
      <= lay_out(design, screen.width).card * sharpest(design, screens)
  }

  prove every demand in expected_demands(design, screens) { demand.need <= top }
  prove every demand in demands { demand.need <= top }
  prove demands.has(Demand { need: top, visits: 0 })
  prove serves(images, demands) == any image in images { image >= top }
  prove is_sharp(images, design, sharpest(design, screens)) == any image in images { image >= top }
}

proof fn sent_is_waste_and_need(images: [ImageWidth], design: Design, screens: [Screen]) {
  claim sent(images, expected_demands(design, screens))
    == waste(images, design, screens) + needed_pixels(design, screens)

  if screens.size > 0 {
    sent_is_waste_and_need(images, design, screens[..screens.size - 1])
  }
}
