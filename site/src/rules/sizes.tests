import ./design { Measures }

// From 360 px on, two cards grow from 156 px, by a pixel for every two of the screen's.
const phones: Design = Measures { narrowest: 360, widest: 440 }

fn caps(images: [ImageWidth], densities: [Density]) -> List<(Int, Int)> {
  sizes_for(Survey(phones), images, densities).map(size => (size.from, size.value.cap))
}

test "a formula is capped until the card outgrows its image" {
  expect caps([513, 840], [3_000_000]) == [(360, 171), (392, 196)]
}

test "each density has its own caps, and two can share one" {
  expect caps([342, 513, 840], [3_000_000, 2_000_000, 2_625_000])
    == [(360, 171), (392, 195), (440, 196)]
}

test "past the end of the range, the cards can grow as wide as the widest in it" {
  // At 540 px, the two cards of up to 241 px have become three of 158.
  survey = Survey(Measures { narrowest: 360, widest: 540 })
  expect sizes_for(survey, [160, 241], [1_000_000]).map(size => (size.from, size.value.cap))
    == [(360, 160), (370, 241), (532, 160), (541, 241)]
}
