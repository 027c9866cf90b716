// The scripts in test/ check what Chromium makes of these.
import ./design { Measures }
import ./plan { best_plans, expected_densities, image_for }
import ./project { Project }
import ./screens { Screen, need }

const short: Design = Measures { narrowest: 800, widest: 1100 }

test "the style sheet has a query for each breakpoint, and one for the sidebar" {
  lines = style_sheet(Survey(short)).lines()
  expect lines[1] == "  --columns: 4; --overhead: 80px;"
  expect lines.filter(line => line.starts_with("@media")) == [
    "@media (min-width: 876px) \{ .shop \{ --columns: 5; --overhead: 96px; } }",
    "@media (min-width: 1024px) \{ .shop \{ --columns: 4; --overhead: 356px; } }",
    "@media (width < 1024px) \{ .sidebar \{ display: none; } }",
  ]
}

test "a sidebar that never appears is left out" {
  survey = Survey(Measures { widest: 1023 })
  expect not style_sheet(survey).contains("sidebar")
    and not markup(survey, [840], [1000]).contains("sidebar")
}

test "the markup lists the images, and the sizes from the widest screen down" {
  expect markup(Survey(short), [180, 400], [1000]) == """
    <div class="shop">
      <aside class="sidebar"></aside>
      <div class="cards">
        <img alt="" loading="lazy" src="product-400.jpg" width="400" height="400"
          srcset="product-180.jpg 180w,
            product-400.jpg 400w"
          sizes="(min-width: 1080px) min(280px, (100vw - 356px) / 4),
            (min-width: 1024px) min(180px, (100vw - 356px) / 4),
            (min-width: 1001px) min(280px, (100vw - 96px) / 5),
            (min-width: 876px) min(180px, (100vw - 96px) / 5),
            (min-width: 804px) min(280px, (100vw - 80px) / 4),
            min(180px, (100vw - 80px) / 4)">
      </div>
    </div>
    """
}

// What test/real_browser.py expects to measure at each width, as JSON.
pub fn layouts_text(survey: Survey) -> Text {
  lines = survey.layouts.map(
    it => "[{it.screen},{it.sidebar},{it.columns},{it.card},{it.left_margin},{it.column_left(0)},{it.right_margin}]"
  )
  "[{lines.join(",")}]"
}

fn images_of(project: Project) -> List<ImageWidth> {
  best_plans(Survey(project.design), project.screens)[project.budget - 1]
}

pub fn markup_of(project: Project) -> Text {
  densities = expected_densities(project.design, project.screens)
  markup(Survey(project.design), images_of(project), densities)
}

// For test/real_images.py, the image that the page names at each expected density and each width.
pub fn named_text(project: Project) -> Text {
  (survey, images) = (Survey(project.design), images_of(project))
  lines = expected_densities(project.design, project.screens).map(density => {
    named =
      survey.layouts.map(it => "[{it.screen},{image_for(images, need(it.card, density)) else 0}]")
    "[{density},[{named.join(",")}]]"
  })

  "[{lines.join(",")}]"
}

pub fn screens_text(project: Project) -> Text {
  "[{project.screens.map(it => "[{it.width},{it.density}]").join(",")}]"
}
