import ./design { Measures }
import ./designs { shop }

expect [23, 24, 25].map(products => in_last_row(products, 4)) == [3, 4, 1]
expect [23, 24, 25].map(products => row_count(products, 4)) == [6, 6, 7]
expect [25, 26, 27, 28].map(products => is_half_empty(products, 4)) == [true, true, false, false]
expect not is_half_empty(25, 1)
expect is_half_empty(2, 6)

test "24 products are awkward in seven and ten columns" {
  expect half_empty_runs(Survey(Measures {}), 24)
    == [Run { from: 1496, to: 1667, value: 7 }, Run { from: 2012, to: 2560, value: 10 }]
}

test "a number of columns that comes back after the sidebar is reported both times" {
  expect half_empty_runs(Survey(Measures { widest: 1400 }), 12)
    == [Run { from: 876, to: 1023, value: 5 }, Run { from: 1152, to: 1323, value: 5 }]
}

test "the nearest tidy counts are offered" {
  expect tidier_counts(Survey(Measures { tiers: [Tier { max_columns: 4 }], products: 15 }))
    == [12, 20]
  expect tidier_counts(Survey(Measures { tiers: [Tier { max_columns: 4 }], products: 5 })) == [8]
  expect tidier_counts(Survey(Measures { tiers: [Tier { max_columns: 2 }], products: 500 }))
    == [498]
}

test "the counts at both ends of what's allowed can be offered" {
  expect tidier_counts(Survey(Measures { tiers: [Tier { max_columns: 2 }], products: 499 }))
    == [498, 500]
  expect tidier_counts(Survey(Measures { tiers: [Tier { max_columns: 1 }], products: 2 })) == [1, 3]
}

test "no count is offered if none would do" {
  crowded = Measures { tiers: [Tier { min_card: 40, gap: 0, max_columns: 40 }] }
  expect tidier_counts(Survey(crowded)) == []
}

test "the highest tidy limit on columns is offered" {
  expect tidier_limit(Survey(Measures {}), 0) == 6
  expect tidier_limit(Survey(Measures { products: 25 }), 0) == 1

  // Here there are seven columns or more, and six would leave the last row half empty too.
  expect tidier_limit(Survey(Measures { narrowest: 1500, products: 15 }), 0) == 5
}

test "each tier has its own tidy limit, and keeps its own if it's tidy or unused" {
  fifteen = Survey(Measures { ..shop, products: 15 })
  expect [0, 1, 2].map(position => tidier_limit(fifteen, position)) == [1, 4, 5]
  expect tidier_limit(Survey(Measures { ..shop, products: 15, widest: 1200 }), 2) == 7
}
