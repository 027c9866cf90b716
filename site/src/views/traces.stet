// The points of the charts' lines, in the data's own units.
import ../rules/layout { Layout }
import ../rules/survey { Band, Survey }

// A line across a band, through the first width at which each height is reached.
pub fn slope(survey: Survey, band: Band, height_of: fn(Layout) -> Int) -> Text {
  var points = List<Text>()
  var last: Int? = none
  for screen in band.from..=band.to {
    height = height_of(survey.at(screen))
    if height != last or screen == band.to { points.push("{screen},{height}") }
    last = height
  }

  points.join(" ")
}
