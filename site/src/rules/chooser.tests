fn demands_of(pairs: [(ImageWidth, Visits)]) -> List<Demand> {
  pairs.map(((need, visits)) => Demand { need, visits }).sorted_by(demand => demand.need)
}

fn widths(pairs: [(ImageWidth, Visits)], most_images: Size) -> List<List<ImageWidth>> {
  best_choices(demands_of(pairs), most_images).map(choice => choice.images)
}

test "the best three widths needn't include the best two" {
  expect widths([(10, 10), (20, 5), (30, 7), (40, 1)], 3) == [[40], [20, 40], [10, 30, 40]]
}

test "a need that no visit has is still served" {
  expect widths([(100, 5), (900, 0)], 2) == [[900], [100, 900]]
}

test "no image is added for nothing" {
  expect widths([(50, 0), (100, 5), (100, 2), (150, 0), (200, 1)], 4)
    == [[200], [100, 200], [100, 200], [100, 200]]
}

type SmallNeed = Int where 1 <= it <= 7

// This tries every set of widths from 1 to 7, each as the bits of a number.
fn fewest_by_brute_force(demands: [Demand], budget: Int) -> Int? {
  var totals = List<Int>()
  for bits in 0..128 {
    images = [1, 2, 3, 4, 5, 6, 7].filter(width => ((bits >> (width - 1)) & 1) == 1)
    costs = demands.filter_map(
      demand => images
        .filter(width => width >= demand.need)
        .min()
        .map(it => it * it * demand.visits)
    )
    if images.size <= budget and costs.size == demands.size { totals.push(costs.sum()) }
  }

  totals.min()
}

test "it agrees with brute force" (pairs: List<(SmallNeed, u8)>) {
  demands = demands_of(pairs.map(((need, visits)) => (ImageWidth(need), Visits(visits))))
  if demands.is_empty() { return }
  for i, choice in best_choices(demands, 4) {
    expect fewest_by_brute_force(demands, i + 1) == choice.pixels_sent
  }
}
