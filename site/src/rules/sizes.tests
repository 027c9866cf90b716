import ./design { Measures }

// From 360 px on, two cards grow from 156 px, by a pixel for every two of the screen's.
const phones: Design = Measures { narrowest: 360, widest: 440 }

fn caps(images: [ImageWidth], densities: [Density]) -> List<(Int, Int)> {
  sizes_for(Survey(phones), images, densities).map(size => (size.from, size.value.cap))
}

test "a formula is capped until the card outgrows its image" {
  expect caps([513, 840], [3000]) == [(360, 171), (392, 280)]
}

test "each density has its own caps, and two can share one" {
  expect caps([342, 513, 840], [3000, 2000, 2625])
    == [(360, 171), (392, 195), (440, 256), (441, 280)]
}

test "past the end of the range, the cards can grow to their maximum" {
  expect caps([196], [1000]) == [(360, 196), (441, 280)]
}
