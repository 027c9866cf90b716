expect Measures {}.conflict() is none
expect Measures { min_card: 280 }.conflict() is none
expect Measures { min_card: 281 }.conflict() == :cards_reversed
expect Measures { narrowest: 2560 }.conflict() == :range_reversed

test "the margins have to leave room for a card" {
  expect Measures { margin: 159 }.conflict() is none
  expect Measures { margin: 160 }.conflict() == :no_room(320)
}

test "the sidebar has to leave room for a card, if it appears in the range" {
  crowded = Measures { sidebar_from: 600, sidebar_width: 552 }
  expect crowded.conflict() == :no_room(600)
  expect Measures { ..crowded, sidebar_width: 551 }.conflict() is none
  expect Measures { ..crowded, has_sidebar: false }.conflict() is none
  expect Measures { ..crowded, widest: 599 }.conflict() is none
  expect Measures { ..crowded, narrowest: 601 }.conflict() is none
}
