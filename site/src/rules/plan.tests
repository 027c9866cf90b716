import ./design { Measures, Tier }

fn screen(width: Int, density: Int, visits: Int) -> Screen {
  Screen { name: "", width, density, visits }
}

// Their cards are 171, 185 and 164 wide, so they need 513, 370 and 164.
const three = [screen(390, 3_000_000, 60), screen(820, 2_000_000, 10), screen(1920, 1_000_000, 30)]

test "the first image is for the widest card on the sharpest screen, though nobody has both" {
  expect best_plans(Survey(Measures {}), three)[..5]
    == [[840], [513, 840], [164, 513, 840], [164, 370, 513, 840], [164, 370, 513, 840]]
}

test "a screen outside the range counts for nothing, and nor does its density" {
  survey = Survey(Measures { narrowest: 704 })
  expect best_plans(survey, three)[2] == [164, 370, 420]
}

test "with no screens, one image serves every width at 1×" {
  expect best_plans(Survey(Measures {}), []).all(images => images == [280])
}

test "a card that the sidebar makes wider sets the ceiling" {
  design = Measures {
    tiers: [Tier { max_card: 400 }],
    narrowest: 600,
    sidebar_from: 1000,
    sidebar_width: 625,
  }

  expect ceiling(Survey(design), [screen(820, 2_000_000, 1)]) == 654
}

expect [199, 200, 201, 401].map(needed => image_for([200, 400], needed)) == [200, 200, 400, none]

test "the expected densities are listed once each, and reach 1× at least" {
  expect expected_densities(Measures { widest: 1000 }, three[..] + three) == [2_000_000, 3_000_000]
  expect expected_densities(Measures {}, [screen(1920, 750_000, 1)]) == [750_000, 1_000_000]
}
