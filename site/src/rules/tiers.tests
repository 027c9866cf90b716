import ./design { Measures }
import ./designs { shop }

fn in_use(design: Design) -> List<(Int, Int)?> {
  List.filled_by(design.tiers.size, position => widths_in_use(design, position))
}

test "a tier is in use if the range has even one of its widths" {
  expect in_use(shop) == [(320, 767), (768, 1279), (1280, 2560)]
  expect in_use(Measures { ..shop, narrowest: 767, widest: 1280 })
    == [(767, 767), (768, 1279), (1280, 1280)]
  expect in_use(Measures { ..shop, narrowest: 768, widest: 1279 }) == [none, (768, 1279), none]
}
