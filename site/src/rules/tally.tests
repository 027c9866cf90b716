import ./design { Measures, Tier }

const usual: Design = Measures {}

// The first two need 513 and 164, and the last is outside the range.
const three = [
  Screen { name: "", width: 390, density: 3_000_000, visits: 2 },
  Screen { name: "", width: 1920, density: 1_000_000, visits: 3 },
  Screen { name: "", width: 3840, density: 1_000_000, visits: 7 },
]

test "waste is counted in pixels, for each visit" {
  expect tally_of([200, 600], usual, three) == Tally {
    needed: 2 * 513 * 513 + 3 * 164 * 164,
    wasted: 2 * (600 * 600 - 513 * 513) + 3 * (200 * 200 - 164 * 164),
  }
}

expect tally_of([200, 512], usual, three) is none
expect tally_of([200], usual, [])?.wasted_share() == 0.0
expect Tally { needed: 30, wasted: 10 }.wasted_share() == 0.25
expect [200, 600, 840].map(image => visits_to(image, [200, 600, 840], usual, three)) == [3, 2, 0]

test "the most screens and visits, with the largest images, don't overflow" {
  design: Design = Measures { tiers: [Tier { min_card: 2000, max_card: 2000 }] }
  crowd =
    List.filled(200, Screen { name: "", width: 2560, density: 5_000_000, visits: 100_000_000 })
  expect tally_of([10_000], design, crowd)?.sent() == 2_000_000_000_000_000_000
}
