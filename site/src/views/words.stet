// How figures are written.

pub fn span_text(from: Int, to: Int) -> Text {
  if from == to { "{from}" } else { "{from}–{to}" }
}

expect span_text(320, 359) == "320–359" and span_text(876, 876) == "876"
