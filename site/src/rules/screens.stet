// The screens that visitors are expected to have.
import fields
import json { Json }
import ./chooser { ImageWidth, Visits }
import ./design { ScreenWidth }

pub const most_screens = 200

// Device pixels to each CSS pixel, in thousandths, so a 2.625× screen has 2625.
pub type Density = Int where 500 <= it <= 5000

pub const plain_density: Density = 1000

pub data Screen { name: Text, width: ScreenWidth, density: Density, visits: Visits }
pub Screen is Json
pub Screen is fields.Fields

// The narrowest image that has a pixel for each of the card's device pixels.
pub fn need(card: Int, density: Density) -> ImageWidth {
  require 1 <= card <= 2000
  claim (result - 1) * 1000 < card * density <= result * 1000

  (card * density).ceil_div(1000)
}

// Prints a density with no zeros at its end, as in "2" or "2.625".
pub fn density_text(density: Density) -> Text {
  var text = "{density / 1000}.{(density % 1000).zero_pad(3)}"
  while text.ends_with("0") { text.truncate(text.size - 1) }
  text.strip_suffix(".") else text
}

expect need(171, 3000) == 513
expect need(182, 2625) == 478  // It's 477.75, rounded up.
expect need(1, 500) == 1

expect [500, 1000, 1250, 2625, 3050].map(it => density_text(it))
  == ["0.5", "1", "1.25", "2.625", "3.05"]
