// What a designer would want to hear about a design, and the widths at which it happens.
import ./layout { Layout, lay_out, one_pixel_wider }
import ./rows { half_empty_runs, in_last_row }
import ./runs { Run, true_runs }
import ./survey { Survey }

pub type Problem =
  | squeezed(narrowest_card: Int)
  | half_empty(cards: Int, columns: Int)
  | lost_columns(before: Int, after: Int)
  | capped(widest_margin: Int)

pub type Warning = Run<Problem>

pub fn warnings_for(survey: Survey) -> List<Warning> {
  squeezes(survey) + half_empty_rows(survey) + lost_columns(survey) + caps(survey)
}

fn half_empty_rows(survey: Survey) -> List<Warning> {
  products = survey.design.products
  half_empty_runs(survey, products)
    .map(run => about(run, :half_empty(in_last_row(products, run.value), run.value)))
}

// The cards are narrower than the design's minimum.
fn squeezes(survey: Survey) -> List<Warning> {
  runs_where(survey, layout => layout.card < survey.design.min_card)
    .map(run => about(run, :squeezed(least(survey, run, layout => layout.card))))
}

// The cards would be wider if the design's maximum let them, so the margins grow instead.
fn caps(survey: Survey) -> List<Warning> {
  runs_where(survey, layout => spare(survey, layout) >= layout.columns)
    .map(run => about(run, :capped(-least(survey, run, layout => -layout.right_margin))))
}

// The warning lasts from the sidebar's first pixel until the columns are all back, if they ever
// are.
fn lost_columns(survey: Survey) -> List<Warning> {
  // Wherever a wider screen has fewer columns, there's a warning.
  claim every screen in survey.design.narrowest..survey.design.widest {
    if lay_out(survey.design, screen + 1).columns < lay_out(survey.design, screen).columns {
      any warning in result { warning.has(screen + 1) }
    }
  }

  prove every screen in survey.design.narrowest..survey.design.widest {
    lay_out(survey.design, screen + 1).columns >= lay_out(survey.design, screen).columns
      or screen + 1 == survey.design.sidebar_from
  } by {
    one_pixel_wider(survey.design, screen)
  }

  design = survey.design
  from = design.sidebar_from
  if not design.covers(from - 1) or not design.covers(from) { return [] }

  (before, after) = (survey.at(from - 1).columns, survey.at(from).columns)
  prove survey.layouts[from - design.narrowest].screen == from
  runs_where(survey, layout => layout.screen >= from and layout.columns < before)
    .map(run => about(run, :lost_columns(before, after)))
}

fn spare(survey: Survey, layout: Layout) -> Int {
  layout.left_margin + layout.right_margin - 2 * survey.design.margin
}

fn runs_where(survey: Survey, is_so: pure fn(Layout) -> Bool) -> List<Run<Bool>> {
  claim every screen in survey.design.narrowest..=survey.design.widest {
    is_so(survey.layouts[screen - survey.design.narrowest]) == any run in result { run.has(screen) }
  }

  true_runs(survey.design.narrowest, survey.layouts.map(is_so))
}

fn least(survey: Survey, run: Run<Bool>, measure: fn(Layout) -> Int) -> Int {
  var found = measure(survey.at(run.from))
  for screen in run.from..=run.to { found = min(found, measure(survey.at(screen))) }
  found
}

fn about<T>(run: Run<T>, problem: Problem) -> Warning {
  Run { from: run.from, to: run.to, value: problem }
}
