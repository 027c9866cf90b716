// Why trying each cut finds the best of all lists of widths.
part of chooser

spec fn visits_in(demands: [Demand]) -> Int { demands.sum(demand => demand.visits) }

// The pixels that are sent if all of these demands get one image.
spec fn sent_alone(image: Int, demands: [Demand]) -> Int { visits_in(demands) * image * image }

spec fn beats_cuts(best: Choice?, demands: [Demand], tails: [Choice?], last_cut: Int) -> Bool {
  require 0 <= last_cut <= demands.size < tails.size

  every cut in 1..=last_cut {
    if is_cut(demands, cut) and tails[cut] is some(tail) {
      best is some(found)
        and found.pixels_sent
          <= sent_alone(demands[cut - 1].need, demands[..cut]) + tail.pixels_sent
    }
  }
}

// The first image serves the demands before the cut, and the others serve the rest.
proof fn splits(images: [ImageWidth], demands: [Demand], cut: Int) {
  require images.size > 0 and 0 <= cut <= demands.size
  require every i in 0..demands.size { (demands[i].need <= images[0]) == (i < cut) }
  claim serves(images, demands) == serves(images[1..], demands[cut..])
  claim sent(images, demands)
    == sent_alone(images[0], demands[..cut]) + sent(images[1..], demands[cut..])

  first = Int(images[0])
  prove sent(images, demands[cut..]) == sent(images[1..], demands[cut..])
  sum_scaled(
    demands[..cut],
    first * first,
    demand => demand.visits,
    demand => demand.visits * served(images, demand.need) * served(images, demand.need),
  )
}

proof fn joined_is_sound(choice: Choice, demands: [Demand], cut: Int, tail: Choice, budget: Int) {
  require is_in_order(demands) and 1 <= cut <= demands.size and is_cut(demands, cut)
  require is_sound(tail, demands[cut..], budget)
  require choice.images == [demands[cut - 1].need] + tail.images
  require choice.pixels_sent == sent_alone(demands[cut - 1].need, demands[..cut]) + tail.pixels_sent
  claim is_sound(choice, demands, budget + 1)

  splits(choice.images, demands, cut)
}

// How many of the demands an image is wide enough for.
spec fn reach(image: Int, demands: [Demand]) -> Int {
  claim 0 <= result <= demands.size
  claim result == 0 or demands[result - 1].need <= image
  claim every i in result..demands.size { demands[i].need > image }

  last = demands.last() else return 0
  if last.need <= image { demands.size } else { reach(image, demands[..demands.size - 1]) }
}

// A rival's first image either serves nobody and can be dropped, or makes a cut that was tried.
proof fn beats_rival(
  best: Choice?,
  demands: [Demand],
  tails: [Choice?],
  budget: Int,
  rival: [ImageWidth],
) {
  require is_in_order(demands) and demands.size > 0 and are_best_tails(tails, demands, budget)
  require beats_cuts(best, demands, tails, demands.size)
  require rival.size <= budget + 1 and serves(rival, demands)
  claim best is some(found) and found.pixels_sent <= sent(rival, demands)

  cut = reach(rival[0], demands)
  splits(rival, demands, cut)
  if cut == 0 {
    beats_rival(best, demands, tails, budget, rival[1..])
  } else {
    prove is_cut(demands, cut)
    prove visits_in(demands[..cut]) >= 0

    // The rival's other images can't beat the best tail.
    prove tails[cut] is some(tail) and tail.pixels_sent <= sent(rival[1..], demands[cut..])

    // Its first image is at least as wide as the one that was tried for this cut.
    prove sent_alone(demands[cut - 1].need, demands[..cut]) <= sent_alone(rival[0], demands[..cut])
  }
}

proof fn best_cut_is_best(best: Choice?, demands: [Demand], tails: [Choice?], budget: Int) {
  require is_in_order(demands) and demands.size > 0 and are_best_tails(tails, demands, budget)
  require beats_cuts(best, demands, tails, demands.size)
  require if best is some(found) { is_sound(found, demands, budget + 1) }
  claim is_best(best, demands, budget + 1)

  prove every rival: List<ImageWidth> {
    if rival.size <= budget + 1 and serves(rival, demands) {
      best is some(found) and found.pixels_sent <= sent(rival, demands)
    }
  } by {
    beats_rival(best, demands, tails, budget, rival)
  }
}
