// What a designer would want to hear about a design, and the widths at which it happens.
import ./design { Design }
import ./layout { Layout, fits, lay_out, one_pixel_wider }
import ./rows { half_empty_runs, in_last_row, is_half_empty }
import ./runs { Run, are_in_order, true_runs }
import ./survey { Survey }

part proofs/warnings

// What takes columns away: the start of a tier, the sidebar's appearing, or both at one width.
pub type Cause = tier | sidebar | both

pub type Problem =
  | squeezed(narrowest_card: Int)
  | half_empty(cards: Int, columns: Int)
  | lost_columns(before: Int, after: Int, cause: Cause)
  | capped(widest_margin: Int)

pub type Warning = Run<Problem>

pub fn warnings_for(survey: Survey) -> List<Warning> {
  spec design = survey.design
  claim never panics

  // Each warning is true of just the widths that it names, and its figures are right.
  claim every warning in result { is_true(design, warning) }

  // No problem at any width goes without a warning.
  claim every screen in design.narrowest..=design.widest {
    every from: Int {
      every problem: Problem {
        if has_problem(design, from, screen, problem) { is_warned_of(result, screen, problem) }
      }
    }
  }

  // Nothing is said twice. They're sorted by kind, and then by width.
  claim every later in 0..result.size {
    every earlier in 0..later { comes_before(result[earlier], result[later]) }
  }

  // Wherever a wider screen has fewer columns, whatever the cause, a warning begins and says so.
  claim every screen in design.narrowest..design.widest {
    (before, after) = (lay_out(design, screen).columns, lay_out(design, screen + 1).columns)
    if after < before {
      any warning in result {
        warning.from == screen + 1
          and warning.value is :lost_columns(said_before, said_after, _)
          and (said_before, said_after) == (before, after)
      }
    }
  }

  squeezes(survey) + half_empty_rows(survey) + lost_columns(survey) + caps(survey)
}

fn half_empty_rows(survey: Survey) -> List<Warning> {
  claim are_all_of_kind(result, survey.design, :half_empty)

  products = survey.design.products
  runs = half_empty_runs(survey, products)
  prove every run in runs {
    survey.design.covers(run.from)
      and survey.design.covers(run.to)
      and run.has(run.from)
      and survey.at(run.from).columns == run.value
      and is_half_empty(products, run.value)
  }

  runs.map(run => about(run, :half_empty(in_last_row(products, run.value), run.value)))
}

// The cards are narrower than their tier's minimum.
fn squeezes(survey: Survey) -> List<Warning> {
  claim are_all_of_kind(result, survey.design, :squeezed)

  runs_where(survey, layout => layout.card < survey.design.tier_at(layout.screen).min_card)
    .map(run => about(run, :squeezed(least(survey, run, layout => layout.card))))
}

// The cards would be wider if their tier's maximum let them, so the margins grow instead.
fn caps(survey: Survey) -> List<Warning> {
  claim are_all_of_kind(result, survey.design, :capped)

  runs_where(survey, layout => spare(survey, layout) >= layout.columns)
    .map(run => about(run, :capped(-least(survey, run, layout => -layout.right_margin))))
}

// Each loss has a warning of its own, so two can overlap.
fn lost_columns(survey: Survey) -> List<Warning> {
  claim are_all_of_kind(result, survey.design, :lost_columns)
  claim every screen in survey.design.narrowest + 1..=survey.design.widest {
    if loses_columns(survey.design, screen) {
      any warning in result { warning.from == screen }
    }
  }

  var found = List<Warning>()
  for screen in survey.design.narrowest + 1..=survey.design.widest {
    invariant every warning in found {
      warning.from < screen
        and kind(warning.value) == :lost_columns
        and is_true(survey.design, warning)
    }

    invariant every earlier in survey.design.narrowest + 1..screen {
      if loses_columns(survey.design, earlier) {
        any warning in found { warning.from == earlier }
      }
    }

    if survey.at(screen).columns < survey.at(screen - 1).columns {
      found.push(loss_at(survey, screen))
    }
  }

  // Each loss's warning reaches every width at which that loss is still felt.
  prove every screen in survey.design.narrowest..=survey.design.widest {
    every from: Int {
      every problem: Problem {
        if kind(problem) == :lost_columns and has_problem(survey.design, from, screen, problem) {
          any warning in found { warning.has(screen) }
        }
      }
    }
  }

  found
}

// The warning lasts until the columns are all back, if they ever are.
fn loss_at(survey: Survey, from: Int) -> Warning {
  proved require survey.design.narrowest < from <= survey.design.widest
    and loses_columns(survey.design, from)
  claim result.from == from and kind(result.value) == :lost_columns
  claim is_true(survey.design, result)

  (before, after) = (survey.at(from - 1).columns, survey.at(from).columns)
  var to = from
  while to < survey.design.widest and survey.at(to + 1).columns < before { to += 1 }
  Run { from, to, value: :lost_columns(before, after, cause_at(survey.design, from)) }
}

fn cause_at(design: Design, screen: Int) -> Cause {
  if design.position_at(screen) == design.position_at(screen - 1) { return :sidebar }
  if design.has_sidebar and design.sidebar_from == screen { :both } else { :tier }
}

fn spare(survey: Survey, layout: Layout) -> Int {
  layout.left_margin + layout.right_margin - 2 * survey.design.tier_at(layout.screen).margin
}

fn runs_where(survey: Survey, is_so: pure fn(Layout) -> Bool) -> List<Run<Bool>> {
  spec design = survey.design
  claim every screen in design.narrowest..=design.widest {
    is_so(lay_out(design, screen)) == any run in result { run.has(screen) }
  }

  claim every run in result {
    design.narrowest <= run.from <= run.to <= design.widest
      and (every screen in run.from..=run.to { is_so(lay_out(design, screen)) })
      and (run.from == design.narrowest or not is_so(lay_out(design, run.from - 1)))
      and (run.to == design.widest or not is_so(lay_out(design, run.to + 1)))
  }

  claim are_in_order(result)

  true_runs(survey.design.narrowest, survey.layouts.map(is_so))
}

fn least(survey: Survey, run: Run<Bool>, measure: pure fn(Layout) -> Int) -> Int {
  require survey.design.narrowest <= run.from <= run.to <= survey.design.widest
  claim every screen in run.from..=run.to { result <= measure(lay_out(survey.design, screen)) }
  claim any screen in run.from..=run.to { result == measure(lay_out(survey.design, screen)) }

  var found = measure(survey.at(run.from))
  for screen in run.from..=run.to { found = min(found, measure(survey.at(screen))) }
  found
}

fn about<T>(run: Run<T>, problem: Problem) -> Warning {
  Run { from: run.from, to: run.to, value: problem }
}
