import ./designs { shop, with_tier }

expect Measures {}.conflict() is none
expect Measures { tiers: [Tier { min_card: 280 }] }.conflict() is none
expect Measures { tiers: [Tier { min_card: 281 }] }.conflict() == :cards_reversed(0)
expect Measures { narrowest: 2560 }.conflict() == :range_reversed

test "the margins have to leave room for a card" {
  expect Measures { tiers: [Tier { margin: 159 }] }.conflict() is none
  expect Measures { tiers: [Tier { margin: 160 }] }.conflict() == :no_room(320)
}

test "the sidebar has to leave room for a card, if it appears in the range" {
  crowded = Measures { sidebar_from: 600, sidebar_width: 552 }
  expect crowded.conflict() == :no_room(600)
  expect Measures { ..crowded, sidebar_width: 551 }.conflict() is none
  expect Measures { ..crowded, has_sidebar: false }.conflict() is none
  expect Measures { ..crowded, widest: 599 }.conflict() is none
  expect Measures { ..crowded, narrowest: 601 }.conflict() is none
}

test "a tier lasts until the pixel before the next" {
  expect [200, 767, 768, 1279, 1280, 7680].map(it => shop.position_at(it)) == [0, 0, 1, 1, 2, 2]
}

test "each tier has to start above the one before" {
  expect with_tier(shop, 1, it => it.start = 1279).conflict() is none
  expect with_tier(shop, 1, it => it.start = 1280).conflict() == :out_of_order(2)
  expect with_tier(shop, 1, it => it.start = 200).conflict() == :out_of_order(1)
}

test "a minimum can't be over its maximum, even in a tier that's unused" {
  reversed = with_tier(shop, 2, it => it.min_card = 330)
  expect reversed.conflict() == :cards_reversed(2)
  expect Measures { ..reversed, widest: 1200 }.conflict() == :cards_reversed(2)
}

test "a tier needs room at its own widths in the range, and the first with none is named" {
  expect with_tier(shop, 1, it => it.margin = 380).conflict() == :no_room(1024)
  expect with_tier(shop, 1, it => it.margin = 384).conflict() == :no_room(768)

  crowded = with_tier(shop, 2, it => it.margin = 500)
  expect crowded.conflict() == :no_room(1280)
  expect Measures { ..crowded, widest: 1279 }.conflict() is none
  expect Measures { ..crowded, narrowest: 1285 }.conflict() is none
}
