// The images that the page names and exports: the chosen widths, or those that someone already has.
import ./chooser { ImageWidth, is_ascending, is_sorted }
import ./plan { ceiling, is_sharp, sharpest }
import ./reading { read_image_widths }
import ./screens { Screen }
import ./survey { Survey }

pub const most_own_widths = 16

// Why one's own widths can't be used.
pub type Obstacle = empty | unreadable | too_many(count: Int) | too_narrow(needed: ImageWidth)

// `fallback` is the chosen widths, standing in for one's own.
pub type Source = chosen | own | fallback(Obstacle)

pub data Lineup { images: List<ImageWidth>, source: Source }

// `typed` is the field's text if the switch is on, and none if it's off.
pub fn lineup_for(typed: Str?, chosen: [ImageWidth], survey: Survey, screens: [Screen]) -> Lineup {
  spec top_density = sharpest(survey.design, screens)

  // Whatever is typed, no card is blurry. The proofs about `sizes` ask no more than this.
  claim if is_ascending(chosen) and is_sharp(chosen, survey.design, top_density) {
    is_ascending(result.images) and is_sharp(result.images, survey.design, top_density)
  }

  claim (result.source is :chosen) == (typed is none)
  claim result.source is :own or result.images == chosen

  // One's own are used whenever they can be, with none added or left out.
  claim if typed is some(text) {
    if read_image_widths(text) is some(widths) {
      (result.source is :own)
          == (distinct(widths).size <= 16 and is_sharp(widths, survey.design, top_density))
        and if result.source is :own { result.images == distinct(widths) }
    } else {
      result.source is (:fallback(:empty) | :fallback(:unreadable))
    }
  }

  text = typed else return Lineup { images: chosen, source: :chosen }

  // Dropping the repeats leaves the widths just as sharp.
  prove if read_image_widths(text) is some(widths) {
    is_sharp(distinct(widths), survey.design, top_density)
      == is_sharp(widths, survey.design, top_density)
  }

  images = own_widths(text, survey, screens) catch obstacle {
    return Lineup { images: chosen, source: :fallback(obstacle) }
  }

  Lineup { images, source: :own }
}

fn own_widths(text: Str, survey: Survey, screens: [Screen]) -> List<ImageWidth> {
  typed = read_image_widths(text) else {
    fail if text.is_blank() { Obstacle.empty } else { Obstacle.unreadable }
  }

  widths = distinct(typed)
  if widths.size > most_own_widths { fail Obstacle.too_many(widths.size) }
  if missing_width(widths, survey, screens) is some(needed) { fail Obstacle.too_narrow(needed) }
  widths
}

// The width that the widest card needs, if none of these images is that wide.
pub fn missing_width(images: [ImageWidth], survey: Survey, screens: [Screen]) -> ImageWidth? {
  claim (result is none) == is_sharp(images, survey.design, sharpest(survey.design, screens))
  claim if result is some(needed) { needed == ceiling(survey, screens) }

  needed = ceiling(survey, screens)
  if images.any(image => image >= needed) { none } else { needed }
}

fn distinct(widths: [ImageWidth]) -> List<ImageWidth> {
  proved require is_sorted(widths)
  claim is_ascending(result)
  claim every width: ImageWidth { result.has(width) == widths.has(width) }

  var found = List<ImageWidth>()
  for width in widths {
    if found.last() != width { found.push(width) }
  }

  found
}
