import ./project { Project }
import ./screens { most_screens }
import ./tally { tally_of }

const best_four: List<ImageWidth> = [210, 370, 573, 840]

// The first example's widest card needs 840 px, though no expected screen needs over 573.
fn in_example(typed: Str?) -> Lineup {
  lineup_for(typed, best_four, Survey(Project {}.design), Project {}.screens)
}

fn falling_back(obstacle: Obstacle) -> Lineup {
  Lineup { images: best_four, source: :fallback(obstacle) }
}

pub fn hundreds(count: Int) -> Text { List.filled_by(count, i => "{100 * (i + 1)}").join(", ") }

test "with the switch off, the images are the chosen ones" {
  expect in_example(none) == Lineup { images: best_four, source: :chosen }
}

test "one's own are listed from the smallest up, and a repeat counts once" {
  expect in_example("1000, 200 600px, 400, 600")
    == Lineup { images: [200, 400, 600, 1000], source: :own }
}

test "an empty or unreadable field falls back" {
  expect in_example(each("", "  ")) == falling_back(:empty)
  expect in_example(each("300, six hundred", ",", "900, 10001")) == falling_back(:unreadable)
}

test "there can be 16 different widths, however often they're repeated" {
  expect in_example("{hundreds(16)}, {hundreds(16)}")
    == Lineup { images: List.filled_by(16, i => ImageWidth(100 * (i + 1))), source: :own }
  expect in_example("{hundreds(17)}, 100") == falling_back(:too_many(17))
}

test "the widest has to be enough for every card in the range" {
  expect in_example("840") == Lineup { images: [840], source: :own }
  expect in_example(each("300, 839", "573", "1")) == falling_back(:too_narrow(840))
}

test "the waste doesn't overflow with the widest image and the most visits" {
  screen = Screen { name: "", width: 360, density: 500_000, visits: 100_000_000 }
  screens = List.filled(most_screens, screen)
  lineup = lineup_for("10000", best_four, Survey(Project {}.design), screens)
  expect tally_of(lineup.images, Project {}.design, screens)?.sent() == 2_000_000_000_000_000_000
}
