// Chooses the few image widths that send the fewest pixels. Images are square, so one that's w
// wide has w × w pixels. Any other fixed shape would lead to the same widths.
part proofs/chooser

pub const widest_image = 10_000

pub type ImageWidth = Int where 1 <= it <= widest_image
pub type Visits = Int where 0 <= it <= 100_000_000

// So many visits need an image that's at least so wide.
pub data Demand { need: ImageWidth, visits: Visits }

pub data Choice { images: List<ImageWidth>, pixels_sent: Int }

// A card gets the first image in the list that's wide enough.
pub spec fn served(images: [ImageWidth], need: Int) -> Int {
  claim if any image in images { image >= need } { result >= need and images.has(result) }

  first = images.first() else return 0
  if first >= need { first } else { served(images[1..], need) }
}

pub spec fn serves(images: [ImageWidth], demands: [Demand]) -> Bool {
  every demand in demands {
    any image in images { image >= demand.need }
  }
}

pub spec fn sent(images: [ImageWidth], demands: [Demand]) -> Int {
  demands.sum(demand => demand.visits * served(images, demand.need) * served(images, demand.need))
}

pub spec fn is_ascending(images: [ImageWidth]) -> Bool {
  every later in 0..images.size {
    every earlier in 0..later { images[earlier] < images[later] }
  }
}

// Unlike `is_ascending`, this allows a number to come twice.
pub spec fn is_sorted<T: Ordered>(numbers: [T]) -> Bool {
  every later in 0..numbers.size {
    every earlier in 0..later { numbers[earlier] <= numbers[later] }
  }
}

pub spec fn is_in_order(demands: [Demand]) -> Bool {
  every later in 0..demands.size {
    every earlier in 0..later { demands[earlier].need <= demands[later].need }
  }
}

// The choice keeps to its budget, serves every demand, and counts its pixels correctly.
pub spec fn is_sound(choice: Choice, demands: [Demand], budget: Int) -> Bool {
  choice.images.size <= budget
    and is_ascending(choice.images)
    and (every image in choice.images {
      any demand in demands { demand.need == image }
    })
    and serves(choice.images, demands)
    and choice.pixels_sent == sent(choice.images, demands)
}

// No list of widths within the budget does better. If there's no choice, no such list would do.
pub spec fn is_best(choice: Choice?, demands: [Demand], budget: Int) -> Bool {
  (if choice is some(found) { is_sound(found, demands, budget) })
    and every rival: List<ImageWidth> {
      if rival.size <= budget and serves(rival, demands) {
        choice is some(found) and found.pixels_sent <= sent(rival, demands)
      }
    }
}

// `tails[start]` is the best choice for the demands from `start` on.
spec fn are_best_tails(tails: [Choice?], demands: [Demand], budget: Int) -> Bool {
  tails.size == demands.size + 1
    and every start in 0..tails.size { is_best(tails[start], demands[start..], budget) }
}

// The best choice of at most one image, of at most two, and so on. Each round builds on the last.
pub fn best_choices(demands: [Demand], most_images: Size) -> List<Choice> {
  proved require is_in_order(demands) and demands.size > 0
  claim result.size == most_images
  claim every i, choice in result { is_best(choice, demands, i + 1) }

  var choices = List<Choice>()
  var tails = with_no_images(demands)
  for budget in 0..most_images {
    // A round begins with every tail solved for one image fewer than it may use.
    invariant are_best_tails(tails, demands, budget)

    tails = with_one_more(demands, tails, budget)
    choices.push(tails[0] else panic("the widest need serves every demand"))
  }

  choices
}

fn with_no_images(demands: [Demand]) -> List<Choice?> {
  claim are_best_tails(result, demands, 0)

  var tails = List<Choice?>.filled(demands.size, none)
  tails.push(Choice { images: [], pixels_sent: 0 })
  tails
}

fn with_one_more(demands: [Demand], tails: [Choice?], budget: Size) -> List<Choice?> {
  proved require is_in_order(demands) and are_best_tails(tails, demands, budget)
  claim are_best_tails(result, demands, budget + 1)

  var next = List<Choice?>()
  for start in 0..demands.size {
    invariant next.size == start
    invariant every i in 0..start { is_best(next[i], demands[i..], budget + 1) }

    next.push(best_split(demands[start..], tails[start..], budget))
  }

  next.push(Choice { images: [], pixels_sent: 0 })
  next
}

// The smallest image serves the demands up to some cut, and the best tail serves the rest. So it's
// enough to try each cut. A tie goes to the later one, so that no image is added for nothing.
fn best_split(demands: [Demand], tails: [Choice?], budget: Size) -> Choice? {
  proved require is_in_order(demands) and demands.size > 0
  proved require are_best_tails(tails, demands, budget)
  claim is_best(result, demands, budget + 1)

  var best: Choice? = none
  var visits = 0
  for at, demand in demands {
    invariant visits == visits_in(demands[..at])

    // No cut that has been tried does better than the best so far.
    invariant beats_cuts(best, demands, tails, at)

    visits += demand.visits
    if not is_cut(demands, at + 1) { continue }
    tail = tails[at + 1] else continue
    pixels_sent = visits * demand.need * demand.need + tail.pixels_sent
    if best is some(found) and found.pixels_sent < pixels_sent { continue }

    choice = Choice { images: [demand.need] + tail.images, pixels_sent }
    proof joined_is_sound(choice, demands, at + 1, tail, budget)
    best = choice
  }

  proof best_cut_is_best(best, demands, tails, budget)
  best
}

// Equal needs get the same image, so a cut can't fall between them.
fn is_cut(demands: [Demand], cut: Int) -> Bool {
  require 1 <= cut <= demands.size

  cut == demands.size or demands[cut - 1].need < demands[cut].need
}
