// Why the chooser's best choice is the best plan.
part of plan

// The chooser sees only demands. For any images, those tell it just what the screens would.
proof fn demands_stand_for_screens(demands: [Demand], survey: Survey, screens: [Screen]) {
  spec design = survey.design

  require is_permutation(
    demands,
    expected_demands(design, screens) + [Demand { need: ceiling(survey, screens), visits: 0 }],
  )

  claim every images: List<ImageWidth> {
    serves(images, demands) == is_sharp(images, design, sharpest(design, screens))
  } by {
    prove is_sharp(images, design, sharpest(design, screens))
      == any image in images { image >= ceiling(survey, screens) }
    prove every screen in screens {
      if design.covers(screen.width) { need_on(design, screen) <= ceiling(survey, screens) }
    }
  }

  claim every images: List<ImageWidth> {
    sent(images, demands) == waste(images, design, screens) + needed_pixels(design, screens)
  } by {
    sent_is_waste_and_need(images, design, screens)
  }
}

proof fn sent_is_waste_and_need(images: [ImageWidth], design: Design, screens: [Screen]) {
  claim sent(images, expected_demands(design, screens))
    == waste(images, design, screens) + needed_pixels(design, screens)

  if screens.size > 0 {
    sent_is_waste_and_need(images, design, screens[..screens.size - 1])
  }
}
