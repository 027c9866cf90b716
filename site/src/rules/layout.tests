import ./design { Measures }
import ./designs { shop }

const usual: Design = Measures {}

fn parts(layout: Layout) -> List<Int> {
  [layout.left_margin, layout.sidebar, layout.columns, layout.card, layout.right_margin]
}

test "a second column comes at the first pixel where it fits" {
  expect parts(lay_out(usual, 359)) == [39, 0, 1, 280, 40]
  expect parts(lay_out(usual, 360)) == [16, 0, 2, 156, 16]
}

test "the sidebar takes a column away" {
  expect parts(lay_out(usual, 1023)) == [17, 0, 5, 185, 17]
  expect parts(lay_out(usual, 1024)) == [16, 260, 4, 167, 16]
}

test "past the last column, the cards grow and then the margins do" {
  expect parts(lay_out(usual, 2560)) == [20, 260, 10, 210, 20]
  expect parts(lay_out(Measures { tiers: [Tier { max_columns: 4 }] }, 2560))
    == [558, 260, 4, 280, 558]
}

test "a card is squeezed where the minimum doesn't fit" {
  expect parts(lay_out(Measures { tiers: [Tier { min_card: 300, max_card: 400 }] }, 320))
    == [16, 0, 1, 288, 16]
}

test "the columns begin after the sidebar and its gap" {
  expect lay_out(usual, 1024).column_left(0) == 292
  expect lay_out(usual, 1024).column_left(3) == 841
  expect lay_out(usual, 360).column_left(1) == 188
}

test "each of the shop's widths is laid out by its own tier" {
  layouts = [320, 767, 768, 1279, 1280, 2560].map(screen => lay_out(shop, screen))
  expect layouts.map(parts) == [
    [12, 0, 2, 144, 12], [13, 0, 4, 179, 14], [24, 0, 3, 229, 25],
    [25, 260, 4, 226, 26], [40, 260, 3, 289, 41], [40, 260, 7, 293, 41],
  ]
  expect layouts.map(layout => layout.gap) == [8, 8, 16, 16, 24, 24]
}
