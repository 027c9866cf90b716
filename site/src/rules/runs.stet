// Sums up something that's known for each screen width, as the stretches over which it's the same.
import ./design { ScreenWidth }

// Both ends are included.
pub data Run<T> { from: Int, to: Int, value: T }

pub fn Run.has(self, screen: Int) -> Bool { @from <= screen <= @to }

// No two of the runs share a width, and they go from the narrowest up.
pub spec fn are_in_order<T>(found: [Run<T>]) -> Bool {
  every later in 0..found.size {
    every earlier in 0..later { found[earlier].to < found[later].from }
  }
}

// `values[0]` is for the width `first`, and each later value is for one pixel more. The runs hold
// every one of those widths, in order, and a run ends only where the value changes.
pub spec fn are_runs_of<T: Equal>(found: [Run<T>], first: Int, values: [T]) -> Bool {
  (every run in found { is_true_to(run, first, values) })
    and (every screen in first..first + values.size {
      any run in found { run.has(screen) }
    })
    and every i in 1..found.size {
      found[i].from == found[i - 1].to + 1 and found[i].value != found[i - 1].value
    }
}

// The run can't be made longer at either end.
pub spec fn is_whole<T: Equal>(run: Run<T>, first: Int, values: [T]) -> Bool {
  is_true_to(run, first, values)
    and (run.from == first or values[run.from - 1 - first] != run.value)
    and (run.to == first + values.size - 1 or values[run.to + 1 - first] != run.value)
}

spec fn is_true_to<T: Equal>(run: Run<T>, first: Int, values: [T]) -> Bool {
  first <= run.from <= run.to < first + values.size
    and every screen in run.from..=run.to { values[screen - first] == run.value }
}

pub fn runs_of<T: Equal + Copy>(first: ScreenWidth, values: [T]) -> List<Run<T>> {
  claim are_runs_of(result, first, values) and are_in_order(result)
  claim every run in result { is_whole(run, first, values) }

  var found = List<Run<T>>()
  for at, value in values {
    invariant are_runs_of(found, first, values[..at]) and are_in_order(found)
    invariant every run in found { is_whole(run, first, values[..at]) }

    screen = first + at
    if found.size > 0 and found[found.size - 1].value == value {
      found[found.size - 1].to = screen
    } else {
      found.push(Run { from: screen, to: screen, value })
    }
  }

  found
}

pub fn true_runs(first: ScreenWidth, flags: [Bool]) -> List<Run<Bool>> {
  claim every screen in first..first + flags.size {
    flags[screen - first] == any run in result { run.has(screen) }
  }

  claim every run in result { run.value and is_whole(run, first, flags) }
  claim are_in_order(result)

  runs_of(first, flags).filter(run => run.value)
}

expect runs_of<Int>(320, []) == []

expect runs_of(320, [7, 7, 8, 7]) == [
  Run { from: 320, to: 321, value: 7 },
  Run { from: 322, to: 322, value: 8 },
  Run { from: 323, to: 323, value: 7 },
]
