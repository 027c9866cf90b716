// Adds up what a set of images costs the expected screens.
import ./chooser { ImageWidth, served }
import ./design { Design }
import ./plan { image_for, is_sharp, need_on, needed_pixels, sharpest, waste }
import ./screens { Screen }

// The pixels in one card's image, over all the expected visits.
pub data Tally { needed: Int = 0, wasted: Int = 0 }

pub fn Tally.sent(self) -> Int { @needed + @wasted }

// The part of what's sent that's wasted, from 0 to 1.
pub fn Tally.wasted_share(self) -> F64 { share(@wasted, @sent()) }

pub fn share(part: Int, whole: Int) -> F64 {
  if whole == 0 { 0.0 } else { F64(part) / F64(whole) }
}

// This is none if an expected screen has no image that's wide enough.
pub fn tally_of(images: [ImageWidth], design: Design, screens: [Screen]) -> Tally? {
  claim (result is none) == any screen in screens {
    design.covers(screen.width) and every image in images { image < need_on(design, screen) }
  }

  // The page relies on this, both for the chosen widths and for one's own.
  claim if is_sharp(images, design, sharpest(design, screens)) { result is not none }

  claim if result is some(tally) { tally.wasted == waste(images, design, screens) }
  claim if result is some(tally) { tally.needed == needed_pixels(design, screens) }

  var tally = Tally {}
  for screen in screens {
    if not design.covers(screen.width) { continue }
    needed = need_on(design, screen)
    image = try image_for(images, needed)
    tally.needed += screen.visits * needed * needed
    tally.wasted += screen.visits * (image * image - needed * needed)
  }

  tally
}

// The expected visits that get this image.
pub fn visits_to(
  image: ImageWidth,
  images: [ImageWidth],
  design: Design,
  screens: [Screen],
) -> Int {
  claim result == screens.sum(screen => {
    if design.covers(screen.width) and served(images, need_on(design, screen)) == image {
      Int(screen.visits)
    } else {
      0
    }
  })

  screens.sum(screen => {
    gets_it = design.covers(screen.width) and image_for(images, need_on(design, screen)) == image
    if gets_it { Int(screen.visits) } else { 0 }
  })
}
