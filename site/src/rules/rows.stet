// How the products fall into rows, and where that leaves the last one half empty.
import ./design { ColumnLimit, ProductCount, most_products }
import ./layout { lay_out }
import ./runs { Run, runs_of }
import ./survey { Survey }

pub fn row_count(products: ProductCount, columns: Int) -> Int {
  require columns >= 1
  claim (result - 1) * columns < products <= result * columns

  products.ceil_div(columns)
}

pub fn in_last_row(products: ProductCount, columns: Int) -> Int {
  require columns >= 1
  claim 1 <= result <= columns
  claim (row_count(products, columns) - 1) * columns + result == products

  (products - 1) % columns + 1
}

// A row that's exactly half full counts as half empty.
pub fn is_half_empty(products: ProductCount, columns: Int) -> Bool {
  require columns >= 1
  claim result == (products % columns != 0 and 2 * (products % columns) <= columns)

  cards = in_last_row(products, columns)
  columns - cards >= cards
}

// The stretches of widths where the last row is half empty, each with its number of columns.
pub fn half_empty_runs(survey: Survey, products: ProductCount) -> List<Run<Int>> {
  claim every screen in survey.design.narrowest..=survey.design.widest {
    is_half_empty(products, lay_out(survey.design, screen).columns)
      == any run in result { run.has(screen) }
  }

  column_runs(survey).filter(run => is_half_empty(products, run.value))
}

fn column_runs(survey: Survey) -> List<Run<Int>> {
  claim every layout in survey.layouts {
    any run in result { run.has(layout.screen) and run.value == layout.columns }
  }

  claim every run in result {
    every screen in run.from..=run.to {
      survey.design.covers(screen) and lay_out(survey.design, screen).columns == run.value
    }
  }

  runs_of(survey.design.narrowest, survey.layouts.map(layout => layout.columns))
}

// The nearest numbers of products, below and above the design's, that leave no last row half empty
// at any width. Either may be missing.
pub fn tidier_counts(survey: Survey) -> List<ProductCount> {
  claim every count in result { is_tidy(survey, count) }

  tidy = tidy_counts(survey)
  var nearest = List<ProductCount>()
  if tidy.last_where(count => count < survey.design.products) is some(fewer) { nearest.push(fewer) }
  if tidy.first_where(count => count > survey.design.products) is some(more) { nearest.push(more) }
  nearest
}

// The highest limit on columns, up to the design's own, that leaves no last row half empty.
pub fn tidier_limit(survey: Survey) -> ColumnLimit {
  claim every layout in survey.layouts {
    not is_half_empty(survey.design.products, min(layout.columns, result))
  }

  runs = column_runs(survey)
  for limit in reverse 2..=survey.design.max_columns {
    if not runs.any(run => is_half_empty(survey.design.products, min(run.value, limit))) {
      return limit
    }
  }

  1
}

fn tidy_counts(survey: Survey) -> List<ProductCount> {
  claim every count in result { is_tidy(survey, count) }

  runs = column_runs(survey)
  var tidy = List<ProductCount>()
  for count in 1..=most_products {
    if not runs.any(run => is_half_empty(count, run.value)) { tidy.push(count) }
  }

  tidy
}

spec fn is_tidy(survey: Survey, products: ProductCount) -> Bool {
  every layout in survey.layouts { not is_half_empty(products, layout.columns) }
}
