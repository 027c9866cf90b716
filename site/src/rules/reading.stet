// Reads figures, as they're typed or as an analytics report has them.
import ./chooser { ImageWidth, Visits, is_sorted }
import ./design { ScreenWidth }
import ./screens { Density }

pub table Unreadable | advice: Str {
  width              | "A screen's width has to be a whole number from 200 to 7680."
  density            | "A density has to be a number from 0.5 to 5, such as 2 or 2.625."
  visits             | "Visits have to be a whole number from 0 to 100,000,000."
}

// Reads a whole number, which may have "px" after it.
pub fn read_whole(text: Str) -> Int? {
  trimmed = text.trim()
  (trimmed.strip_suffix("px") else trimmed).trim().to_int()
}

// Of a size such as "390x844", only the width matters.
pub fn read_width(text: Str) -> ScreenWidth {
  (width, _) = text.replace("×", "x").replace("px", "").cut('x')
  ScreenWidth.of(read_whole(width) else fail Unreadable.width) else fail Unreadable.width
}

// This rounds down to a millionth, so that an image that fits exactly at 5/3 is still enough. But a
// browser's 3.299999952316284 stands for 3.3, so a number that's within half a millionth of a
// round one is taken for that. A round one is a multiple of 25 millionths, as 1.198125 is.
pub fn read_density(text: Str) -> Density {
  plain = text.replace("×", "").replace("x", "").replace(",", ".").trim()
  exact = (plain.to_float() else fail Unreadable.density) * 1_000_000.0
  nearest = exact.round().to_int() else fail Unreadable.density

  // The slack is for a number of six places, which a float can't hold exactly either.
  is_rounded_up = F64(nearest) > exact + 0.000_001
  millionths = if is_rounded_up and nearest % 25 != 0 { nearest - 1 } else { nearest }
  Density.of(millionths) else fail Unreadable.density
}

pub fn read_visits(text: Str) -> Visits {
  Visits.of(read_grouped(text.trim()) else fail Unreadable.visits) else fail Unreadable.visits
}

// A comma is only taken where it marks thousands, so that "1,5" isn't read as 15.
fn read_grouped(text: Str) -> Int? {
  number = try text.replace(",", "").to_int()
  if text.has(',') and text != number.with_commas() { none } else { number }
}

// Reads a list such as "320,640 960w, 1,280", and returns its widths from the smallest up.
pub fn read_image_widths(text: Str) -> List<ImageWidth>? {
  // A card gets the first that's wide enough, so in any other order they'd seem to waste more.
  claim if result is some(found) { found.size > 0 and is_sorted(found) }

  var widths = List<ImageWidth>()
  for word in text.replace("px", " ").words() { widths.append(try widths_in(word)) }

  if widths.is_empty() { none } else { widths.sorted() }
}

// A comma separates two widths, unless it marks the thousands of one.
fn widths_in(word: Str) -> List<ImageWidth>? {
  parts = word.split(',').list()
  var widths = List<ImageWidth>(), at = 0
  while at < parts.size {
    if parts.get(at + 1) is some(next) and read_image_width("{parts[at]},{next}") is some(width) {
      widths.push(width)
      at += 2
    } else {
      if not parts[at].is_empty() { widths.push(try read_image_width(parts[at])) }
      at += 1
    }
  }

  widths
}

fn read_image_width(text: Str) -> ImageWidth? {
  ImageWidth.of(try read_grouped(text.strip_suffix("w") else text))
}
