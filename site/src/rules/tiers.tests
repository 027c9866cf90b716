import ./designs { shop }

fn in_use(design: Design) -> List<(Int, Int)?> {
  List.filled_by(design.tiers.size, position => widths_in_use(design, position))
}

test "a tier is in use if the range has even one of its widths" {
  expect in_use(shop) == [(320, 767), (768, 1279), (1280, 2560)]
  expect in_use(Measures { ..shop, narrowest: 767, widest: 1280 })
    == [(767, 767), (768, 1279), (1280, 1280)]
  expect in_use(Measures { ..shop, narrowest: 768, widest: 1279 }) == [none, (768, 1279), none]
}

fn starts(measures: Measures) -> List<Int> { measures.tiers.map(tier => Int(tier.start)) }

test "a new tier goes in its place, as a copy of the one there" {
  added = with_tier_from(shop, 1279)
  expect starts(added) == [200, 768, 1279, 1280]
  expect added.tiers[2] == Tier { ..shop.tiers[1], start: 1279 }
  expect starts(with_tier_from(shop, 7680)) == [200, 768, 1280, 7680]

  expect with_tier_from(added, 500) fails NotAdded.too_many
  expect with_tier_from(shop, each(200, 768, 1280)) fails NotAdded.already_starts
}

expect starts(without_tier(shop, 1)) == [200, 1280] and starts(without_tier(shop, 2)) == [200, 768]
