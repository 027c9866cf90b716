// How the products fall into rows, and where that leaves the last one half empty.
import ./design { ColumnLimit, Design, Measures, ProductCount, ScreenWidth, Tier, most_products }
import ./layout { lay_out }
import ./runs { Run, are_in_order, runs_of }
import ./survey { Survey }

pub fn row_count(products: ProductCount, columns: Int) -> Int {
  require columns >= 1
  claim (result - 1) * columns < products <= result * columns

  products.ceil_div(columns)
}

pub fn in_last_row(products: ProductCount, columns: Int) -> Int {
  require columns >= 1
  claim 1 <= result <= columns
  claim (row_count(products, columns) - 1) * columns + result == products

  (products - 1) % columns + 1
}

// A row that's exactly half full counts as half empty.
pub fn is_half_empty(products: ProductCount, columns: Int) -> Bool {
  require columns >= 1
  claim result == (products % columns != 0 and 2 * (products % columns) <= columns)

  cards = in_last_row(products, columns)
  columns - cards >= cards
}

// The stretches of widths where the last row is half empty, each with its number of columns.
pub fn half_empty_runs(survey: Survey, products: ProductCount) -> List<Run<Int>> {
  claim every screen in survey.design.narrowest..=survey.design.widest {
    is_half_empty(products, lay_out(survey.design, screen).columns)
      == any run in result { run.has(screen) }
  }

  claim every run in result { is_stretch_of_columns(survey.design, run) }
  claim are_in_order(result)

  column_runs(survey).filter(run => is_half_empty(products, run.value))
}

// Every width in the run has its number of columns, and the widths just outside it don't.
pub spec fn is_stretch_of_columns(design: Design, run: Run<Int>) -> Bool {
  run.from <= run.to
    and (every screen in run.from..=run.to { has_columns(design, screen, run.value) })
    and not has_columns(design, run.from - 1, run.value)
    and not has_columns(design, run.to + 1, run.value)
}

spec fn has_columns(design: Design, screen: Int, columns: Int) -> Bool {
  design.covers(screen) and lay_out(design, screen).columns == columns
}

fn column_runs(survey: Survey) -> List<Run<Int>> {
  claim every layout in survey.layouts {
    any run in result { run.has(layout.screen) and run.value == layout.columns }
  }

  claim every run in result { is_stretch_of_columns(survey.design, run) }
  claim are_in_order(result)

  runs_of(survey.design.narrowest, survey.layouts.map(layout => layout.columns))
}

// The nearest numbers of products, below and above the design's, that leave no last row half empty
// at any width. One is only missing if there's no such number on that side.
pub fn tidier_counts(survey: Survey) -> List<ProductCount> {
  spec products = survey.design.products
  claim never panics
  claim every count in result { is_tidy(survey, count) }

  // There's at most one on each side, and the lower comes first.
  claim match result {
    [] => true
    [only] => only != products
    [fewer, more] => fewer < products < more
    else => false
  }

  // Whatever number would do, one that's as near or nearer is offered on the same side.
  claim every count in 1..=most_products {
    if count != products and is_tidy(survey, count) {
      any offer in result { count <= offer < products or products < offer <= count }
    }
  }

  runs = column_runs(survey)
  prove every run in runs { run.value >= 1 and survey.at(run.from).columns == run.value }
  prove every count in 1..=most_products { suits(runs, count) == is_tidy(survey, count) }

  var nearest = List<ProductCount>()
  for count in reverse 1..survey.design.products {
    if suits(runs, count) {
      nearest.push(count)
      break
    }
  }

  for count in survey.design.products + 1..=most_products {
    if suits(runs, count) {
      nearest.push(count)
      break
    }
  }

  nearest
}

// The highest limit on a tier's columns, up to its own, that leaves none of its last rows half
// empty.
pub fn tidier_limit(survey: Survey, position: Int) -> ColumnLimit {
  require 0 <= position < survey.design.tiers.size

  spec own = survey.design.tiers[position].max_columns
  claim never panics
  claim result <= own and is_tidy_within(survey, position, result)
  claim every higher in result + 1..=own { not is_tidy_within(survey, position, higher) }

  // Only a tier that has a half-empty row is lowered.
  claim (result < own) == any layout in survey.layouts {
    survey.design.position_at(layout.screen) == position
      and is_half_empty(survey.design.products, layout.columns)
  }

  prove every layout in survey.layouts {
    survey.design.position_at(layout.screen) != position or layout.columns <= own
  }

  layouts = survey.layouts.filter(layout => survey.design.position_at(layout.screen) == position)
  for limit in reverse 2..=survey.design.tiers[position].max_columns {
    if not layouts.any(
      layout => is_half_empty(survey.design.products, min(layout.columns, limit))
    ) {
      return limit
    }
  }

  1
}

fn suits(runs: [Run<Int>], count: ProductCount) -> Bool {
  proved require every run in runs { run.value >= 1 }
  claim never panics

  not runs.any(run => is_half_empty(count, run.value))
}

spec fn is_tidy(survey: Survey, products: ProductCount) -> Bool {
  every layout in survey.layouts { not is_half_empty(products, layout.columns) }
}

spec fn is_tidy_within(survey: Survey, position: Int, limit: ColumnLimit) -> Bool {
  every layout in survey.layouts {
    survey.design.position_at(layout.screen) != position
      or not is_half_empty(survey.design.products, min(layout.columns, limit))
  }
}

// The offers are worked out from the design as it stands. These two say that they still work once
// one has been taken, and the changed design is laid out afresh.
pub proof fn offered_count_works(survey: Survey, changed: Design, screen: ScreenWidth) {
  require changed == Measures { ..survey.design, products: changed.products }
  require tidier_counts(survey).has(changed.products) and changed.covers(screen)
  claim not is_half_empty(changed.products, lay_out(changed, screen).columns)

  prove lay_out(changed, screen).columns == survey.at(screen).columns
}

pub proof fn offered_limits_work(survey: Survey, changed: Design, screen: ScreenWidth) {
  require changed == Measures { ..survey.design, tiers: changed.tiers }
  require changed.tiers.size == survey.design.tiers.size
  require every i, tier in survey.design.tiers {
    changed.tiers[i] == Tier { ..tier, max_columns: tidier_limit(survey, i) }
  }

  require changed.covers(screen)
  claim not is_half_empty(changed.products, lay_out(changed, screen).columns)

  prove lay_out(changed, screen).columns
    == min(survey.at(screen).columns, changed.tier_at(screen).max_columns)
}
