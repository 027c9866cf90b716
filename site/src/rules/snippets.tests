// test/real_browser.py checks what a browser makes of these.
import ./design { Measures }

const short: Design = Measures { narrowest: 800, widest: 1100 }

test "the style sheet has a query for each breakpoint, and one for the sidebar" {
  lines = style_sheet(Survey(short)).lines()
  expect lines[1] == "  --columns: 4; --overhead: 80px;"
  expect lines.filter(line => line.starts_with("@media")) == [
    "@media (min-width: 876px) \{ .shop \{ --columns: 5; --overhead: 96px; } }",
    "@media (min-width: 1024px) \{ .shop \{ --columns: 4; --overhead: 356px; } }",
    "@media (width < 1024px) \{ .sidebar \{ display: none; } }",
  ]
}

test "a sidebar that never appears is left out" {
  survey = Survey(Measures { widest: 1023 })
  expect not style_sheet(survey).contains("sidebar")
    and not markup(survey, [840]).contains("sidebar")
}

test "the markup lists the images, and the sizes from the widest screen down" {
  expect markup(Survey(short), [200, 400]) == """
    <div class="shop">
      <aside class="sidebar"></aside>
      <div class="cards">
        <img alt="" loading="lazy" src="product-400.jpg" width="400" height="400"
          srcset="product-200.jpg 200w,
            product-400.jpg 400w"
          sizes="auto,
            (min-width: 1024px) min(280px, (100vw - 356px) / 4),
            (min-width: 876px) min(280px, (100vw - 96px) / 5),
            min(280px, (100vw - 80px) / 4)">
      </div>
    </div>
    """
}

// What that script expects to measure at each width, as JSON.
pub fn layouts_text(survey: Survey) -> Text {
  lines = survey.layouts.map(
    it => "[{it.screen},{it.sidebar},{it.columns},{it.card},{it.left_margin},{it.column_left(0)},{it.right_margin}]"
  )
  "[{lines.join(",")}]"
}
