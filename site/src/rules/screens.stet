// The screens that visitors are expected to have.
import fields
import json { Json }
import ./chooser { ImageWidth, Visits }
import ./design { ScreenWidth }

pub const most_screens = 200

// Device pixels to each CSS pixel, in millionths, so a 2.625× screen has 2,625,000.
pub type Density = Int where 500_000 <= it <= 5_000_000

pub const plain_density: Density = 1_000_000

pub data Screen { name: Text, width: ScreenWidth, density: Density, visits: Visits }
pub Screen is fields.Fields

pub Screen is Json {
  version = 2

  fn upgrade(take old: ScreenV1) -> Screen {
    Screen { name: old.name, width: old.width, density: old.density * 1000, visits: old.visits }
  }
}

// A screen as it was saved and linked when densities were in thousandths.
type DensityV1 = Int where 500 <= it <= 5000
data ScreenV1 { name: Text, width: ScreenWidth, density: DensityV1, visits: Visits }
pub ScreenV1 is Json

// A browser's density can be a little too high, as 1.6500000953674316 is for 1.65, and an image
// that fits exactly then looks too small to it. So the page and the exported `sizes` both take a
// card to be narrower than it is by a trim of 0.0001 px. It's given by its decimal places, since
// `trimmed_text` is only right if the trims in a pixel are a power of ten.
const trim_places = 4
const trims_per_pixel = 10.pow(trim_places)

// Whether the image has a pixel for each of the card's device pixels.
pub spec fn is_enough(image: Int, card: Int, density: Int) -> Bool {
  image * trims_per_pixel * plain_density >= (card * trims_per_pixel - 1) * density
}

// The trim makes no difference at a density of three places or fewer. At any other, it's at most
// 1/2000 of an image's pixel.
pub proof fn trim_is_harmless(image: Int, card: Int, density: Density) {
  claim if density % 1000 == 0 {
    is_enough(image, card, density) == (image * 1_000_000 >= card * density)
  }

  claim if image * 1_000_000 >= card * density { is_enough(image, card, density) }
  claim if is_enough(image, card, density) { image * 1_000_000 + 500 >= card * density }
}

// The narrowest image that's enough for the card.
pub fn need(card: Int, density: Density) -> ImageWidth {
  require 1 <= card <= 2000
  claim is_enough(result, card, density) and not is_enough(result - 1, card, density)

  ((card * trims_per_pixel - 1) * density).ceil_div(trims_per_pixel * plain_density)
}

// The widest card that the image is enough for.
pub fn card_served(image: ImageWidth, density: Density) -> Int {
  claim every card: Int { is_enough(image, card, density) == (card <= result) }

  (image * trims_per_pixel * plain_density / density + 1) / trims_per_pixel
}

// Prints a card's width less the trim, as in "159.9999".
pub fn trimmed_text(card: Int) -> Text { "{card - 1}.{trims_per_pixel - 1}" }

// Prints a density with no zeros at its end, as in "2" or "2.625".
pub fn density_text(density: Density) -> Text {
  var text = "{density / plain_density}.{(density % plain_density).zero_pad(6)}"
  while text.ends_with("0") { text.truncate(text.size - 1) }
  text.strip_suffix(".") else text
}

expect trimmed_text(160) == "159.9999" and trimmed_text(1) == "0.9999"

expect need(171, 3_000_000) == 513
expect need(182, 2_625_000) == 478  // It's 477.75, rounded up.
expect need(1, 500_000) == 1
expect need(999, 4_999_000) == 4995  // It's 4994.001.
expect need(225, 1_333_333) == 300 and need(225, 1_333_340) == 301

expect [500_000, 1_000_000, 1_250_000, 2_625_000, 3_050_000, 1_090_909].map(it => density_text(it))
  == ["0.5", "1", "1.25", "2.625", "3.05", "1.090909"]
