// The code that the page exports for a project, and its own answers to check that against.
// test/exported.py evaluates expressions here, for the scripts that try the code in Chromium.
import json { Json }
import ./chooser { ImageWidth }
import ./design { Design }
import ./lineup { lineup_for }
import ./plan { best_plans, expected_densities, image_for }
import ./project { Project }
import ./report { read_report }
import ./screens { need }
import ./snippets { markup, style_sheet }
import ./survey { Survey }

pub fn images_of(project: Project) -> List<ImageWidth> {
  survey = Survey(project.design)
  chosen = best_plans(survey, project.screens)[project.budget - 1]
  lineup_for(project.wanted_widths(), chosen, survey, project.screens).images
}

pub fn markup_of(project: Project) -> Text {
  densities = expected_densities(project.design, project.screens)
  markup(Survey(project.design), images_of(project), densities)
}

pub fn pasted(project: Project, report: Str) -> Project {
  Project { ..project, screens: read_report(report) }
}

// The page's layout for one width. `first_column` is measured from the screen's left edge.
data Planned is Json {
  screen: Int,
  sidebar: Int,
  columns: Int,
  card: Int,
  left_margin: Int,
  first_column: Int,
  right_margin: Int,
}

// At one expected density, the expected screens' widths, and the image that's named at each width.
data AtDensity is Json { millionths: Int, visitors: List<Int>, named: List<Named> }
data Named is Json { screen: Int, image: Int }

data Export is Json { css: Text, html: Text, layouts: List<Planned>, densities: List<AtDensity> }

// For a script that only measures the grid, so any one image will do.
pub fn design_json(design: Design) -> Text {
  survey = Survey(design)
  export_json(survey, markup(survey, [400], [1_000_000]), [])
}

pub fn project_json(project: Project) -> Text {
  (survey, images) = (Survey(project.design), images_of(project))
  densities = expected_densities(project.design, project.screens).map(density => AtDensity {
    millionths: density,
    visitors: project.screens.filter(it => it.density == density).map(it => Int(it.width)),
    named: survey.layouts.map(it => Named {
      screen: it.screen,
      image: image_for(images, need(it.card, density)) else panic("a plan serves every width"),
    }),
  })

  export_json(survey, markup_of(project), densities)
}

fn export_json(survey: Survey, html: Str, densities: [AtDensity]) -> Text {
  layouts = survey.layouts.map(it => Planned {
    screen: it.screen,
    sidebar: it.sidebar,
    columns: it.columns,
    card: it.card,
    left_margin: it.left_margin,
    first_column: it.column_left(0),
    right_margin: it.right_margin,
  })

  json.encode(Export { css: style_sheet(survey), html, layouts, densities })
}
