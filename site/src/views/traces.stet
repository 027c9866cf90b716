// The points of the charts' lines, in the data's own units.
import ../rules/layout { Layout }
import ../rules/runs { runs_of }
import ../rules/survey { Band, Survey }

// A line across a band, through the first width at which each height is reached.
pub fn slope(survey: Survey, band: Band, height_of: fn(Layout) -> Int) -> Text {
  var points = List<Text>()
  var last: Int? = none
  for screen in band.from..=band.to {
    height = height_of(survey.at(screen))
    if height != last or screen == band.to { points.push("{screen},{height}") }
    last = height
  }

  points.join(" ")
}

// A staircase through the image that each width in a band gets. It holds each image up to the last
// width that has it.
pub fn staircase(survey: Survey, band: Band, image_of: fn(Layout) -> Int) -> List<Text> {
  from = band.from - survey.design.narrowest
  images = survey.layouts[from..=from + band.to - band.from].map(image_of)
  runs_of(band.from, images).flat_map(run => ["{run.from},{run.value}", "{run.to},{run.value}"])
}
