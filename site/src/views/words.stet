// How figures are written.
import ../rules/chooser { ImageWidth }

pub fn span_text(from: Int, to: Int) -> Text {
  if from == to { "{from}" } else { "{from}–{to}" }
}

expect span_text(320, 359) == "320–359" and span_text(876, 876) == "876"

pub fn widths_text(images: [ImageWidth]) -> Text { images.map(image => "{image}").join(", ") }

expect widths_text([840]) == "840" and widths_text([210, 1200]) == "210, 1200"

// A share that's nearly nothing or nearly everything isn't rounded all the way there.
pub fn percent_text(share: F64) -> Text {
  if share == 0.0 { return "0%" }
  if share == 1.0 { return "100%" }
  if share < 0.001 { return "<0.1%" }
  if share > 0.999 and share < 1.0 { return ">99.9%" }
  "{(100.0 * share).to_fixed(1)}%"
}

expect [0.0, 0.0004, 0.1234, 0.9996, 1.0].map(percent_text)
  == ["0%", "<0.1%", "12.3%", ">99.9%", "100%"]
