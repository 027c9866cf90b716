expect ["12", " 12 px ", "12px", "", "px", "1.5", "1e3"].map(read_whole)
  == [12, 12, 12, none, none, none, none]

test "widths" {
  for text in ["390", " 390 px", "390x844", "390 × 844"] { expect read_width(text) == 390 }
  for text in ["", "199", "7681", "390.5", "x844"] {
    expect read_width(text) fails Unreadable.width
  }
}

test "densities" {
  for text in ["2.625", "2,625", "2.625×", " 2.625 x", "2.62500001"] {
    expect read_density(text) == 2_625_000
  }

  for text in ["", "0.4", "5.001", "nan", "1e400", "two"] {
    expect read_density(text) fails Unreadable.density
  }
}

test "visits" {
  for text in ["12500", " 12,500 "] { expect read_visits(text) == 12_500 }
  for text in ["", "-1", "1,5", "12.500", "100,000,001"] {
    expect read_visits(text) fails Unreadable.visits
  }
}

test "a density reads back as it's printed" (density: Density) {
  expect read_density(screens.density_text(density)) == density
}

expect read_image_widths("960w,320 px  640") == [320, 640, 960]
expect ["", " , ", "320, big", "0", "10001"].all(text => read_image_widths(text) is none)

// This is 53/48, as a browser prints it. A card of 250 px then has 276.04 device pixels.
test "a density with more than three places doesn't leave a card short of pixels" {
  expect screens.need(250, read_density("1.1041666269302368")) == 277
}

expect read_density("1.100000023841858") == 1_100_000
  and read_density("3.299999952316284") == 3_300_000

expect read_density("1.3333333730697632") == 1_333_333
  and read_density("1.6666666269302368") == 1_666_666

// This is 90% zoom on a display of 213 dpi, where a card of 853 px has 1022.0006 device pixels.
expect screens.need(853, read_density("1.198124885559082")) == 1023

type Billionths = Int where 500_000_000 <= it <= 5_000_000_000

test "a density is read to within a millionth, and exactly if it has six places" (
  real: Billionths,
) {
  text = "{real / 1_000_000_000}.{(real % 1_000_000_000).zero_pad(9)}"
  expect (read_density(text) * 1000 - real).abs() < 1000
  expect read_density(text[..8]) == real / 1000
}

test "a comma that marks thousands doesn't split a width in two" {
  expect read_image_widths("400, 800, 1,200") == [400, 800, 1200]
}

test "a decimal comma isn't taken to mark thousands" {
  expect read_visits("0,125") fails Unreadable.visits
}

// No image is as narrow as the digit before a comma, so "1,200" has only one meaning.
type LikelyWidth = ImageWidth where it >= 10

test "widths read back, however they're written" (written: List<(LikelyWidth, Bool)>) {
  if written.is_empty() { return }

  words =
    written.map(((width, is_grouped)) => if is_grouped { width.with_commas() } else { "{width}" })
  for separator in [",", ", ", " ", "w, ", "px,"] {
    expect read_image_widths(words.join(separator))
      == written.map(((width, _)) => ImageWidth(width)).sorted()
  }
}

test "visits with a comma in them are read only if it's where thousands are marked" (
  visits: Visits,
  place: u8,
) {
  expect read_visits(visits.with_commas()) == visits

  digits = "{visits}"
  at = place % (digits.size + 1)
  text = "{digits[..at]},{digits[at..]}"
  if text != visits.with_commas() { expect read_visits(text) fails Unreadable.visits }
}
