// Reads screens' and images' figures, as they're typed or as an analytics report has them.
import ./chooser { ImageWidth, Visits, is_sorted }
import ./design { ScreenWidth }
import ./screens { Density }
import ./settings { read_whole }

pub table Unreadable | advice: Str {
  width              | "A screen's width has to be a whole number from 200 to 7680."
  density            | "A density has to be a number from 0.5 to 5, such as 2 or 2.625."
  visits             | "Visits have to be a whole number from 0 to 100,000,000."
}

// Of a size such as "390x844", only the width matters.
pub fn read_width(text: Str) -> ScreenWidth {
  (width, _) = text.replace("×", "x").replace("px", "").cut('x')
  ScreenWidth.of(read_whole(width) else fail Unreadable.width) else fail Unreadable.width
}

// This rounds up to a thousandth, so that no card is short of pixels. Browsers report 1.1 as
// 1.100000023841858, so what's under a millionth is dropped first.
pub fn read_density(text: Str) -> Density {
  plain = text.replace("×", "").replace("x", "").replace(",", ".").trim()
  number = plain.to_float() else fail Unreadable.density
  millionths = (number * 1_000_000.0).round()
  thousandths = (millionths / 1000.0).ceil().to_int() else fail Unreadable.density
  Density.of(thousandths) else fail Unreadable.density
}

pub fn read_visits(text: Str) -> Visits {
  Visits.of(read_grouped(text.trim()) else fail Unreadable.visits) else fail Unreadable.visits
}

// A comma is only taken where it marks thousands, so that "1,5" isn't read as 15.
fn read_grouped(text: Str) -> Int? {
  number = try text.replace(",", "").to_int()
  if text.has(',') and text != number.with_commas() { none } else { number }
}

// Reads a list such as "320,640 960w, 1,280", and returns its widths from the smallest up.
pub fn read_image_widths(text: Str) -> List<ImageWidth>? {
  // A card gets the first that's wide enough, so in any other order they'd seem to waste more.
  claim if result is some(found) { found.size > 0 and is_sorted(found) }

  var widths = List<ImageWidth>()
  for word in text.replace("px", " ").words() { widths.append(try widths_in(word)) }

  if widths.is_empty() { none } else { widths.sorted() }
}

// A comma separates two widths, unless it marks the thousands of one.
fn widths_in(word: Str) -> List<ImageWidth>? {
  parts = word.split(',').list()
  var widths = List<ImageWidth>(), at = 0
  while at < parts.size {
    if parts.get(at + 1) is some(next) and read_image_width("{parts[at]},{next}") is some(width) {
      widths.push(width)
      at += 2
    } else {
      if not parts[at].is_empty() { widths.push(try read_image_width(parts[at])) }
      at += 1
    }
  }

  widths
}

fn read_image_width(text: Str) -> ImageWidth? {
  ImageWidth.of(try read_grouped(text.strip_suffix("w") else text))
}
