// What each warning means. This is written from the design and its layouts alone, and shares
// nothing with the code that finds the warnings.
part of warnings

// Whether the screen has this problem. Losses of columns can overlap, so `from` says which is
// meant, by the width at which it happens. The figure in `squeezed` or `capped` is about a whole
// stretch of screens, so it's left to `has_right_figures`.
spec fn has_problem(design: Design, from: Int, screen: Int, problem: Problem) -> Bool {
  if not design.covers(screen) { return false }

  (layout, tier) = (lay_out(design, screen), design.tier_at(screen))
  match problem {
    :squeezed(_) => layout.card < tier.min_card
    :half_empty(cards, columns) =>
      columns == layout.columns and cards == design.products % columns and 0 < 2 * cards <= columns
    :lost_columns(before, after, _) => design.narrowest < from <= screen
      and before == lay_out(design, from - 1).columns
      and after == lay_out(design, from).columns
      and every between in from..=screen { lay_out(design, between).columns < before }
    :capped(_) =>
      layout.card == tier.max_card and fits(design, screen, layout.columns, tier.max_card + 1)
  }
}

spec fn has_right_figures(design: Design, warning: Warning) -> Bool {
  (from, to) = (warning.from, warning.to)
  match warning.value {
    :squeezed(card) => (every screen in from..=to { lay_out(design, screen).card >= card })
      and any screen in from..=to { lay_out(design, screen).card == card }
    :half_empty(_, _) => true
    :lost_columns(before, after, cause) => after < before
      and (cause != :tier) == (design.has_sidebar and design.sidebar_from == from)
      and (cause != :sidebar) == any tier in design.tiers { tier.start == from }
    :capped(margin) => (every screen in from..=to {
      lay_out(design, screen).right_margin <= margin
    }) and any screen in from..=to { lay_out(design, screen).right_margin == margin }
  }
}

// Every width in the warning has its problem, and the widths just outside it don't.
spec fn is_true(design: Design, warning: Warning) -> Bool {
  (from, to) = (warning.from, warning.to)
  design.narrowest <= from <= to <= design.widest
    and (every screen in from..=to { has_problem(design, from, screen, warning.value) })
    and not has_problem(design, from, from - 1, warning.value)
    and not has_problem(design, from, to + 1, warning.value)
    and has_right_figures(design, warning)
}

// The warnings are listed in this order.
type Kind = squeezed | half_empty | lost_columns | capped

spec fn kind(problem: Problem) -> Kind {
  match problem {
    :squeezed(_) => :squeezed
    :half_empty(_, _) => :half_empty
    :lost_columns(_, _, _) => :lost_columns
    :capped(_) => :capped
  }
}

// Of one kind, only losses of columns can overlap, and no two of those begin together.
spec fn comes_before(earlier: Warning, later: Warning) -> Bool {
  last = if kind(earlier.value) == :lost_columns { earlier.from } else { earlier.to }
  Int(kind(earlier.value)) < Int(kind(later.value))
    or (kind(earlier.value) == kind(later.value) and last < later.from)
}

spec fn loses_columns(design: Design, screen: Int) -> Bool {
  design.narrowest < screen <= design.widest
    and lay_out(design, screen).columns < lay_out(design, screen - 1).columns
}

spec fn is_warned_of(found: [Warning], screen: Int, problem: Problem) -> Bool {
  any warning in found { warning.has(screen) and kind(warning.value) == kind(problem) }
}

// These are the warnings of one kind: all of them, each once, and nothing else.
spec fn are_all_of_kind(found: [Warning], design: Design, wanted: Kind) -> Bool {
  (every warning in found { kind(warning.value) == wanted and is_true(design, warning) })
    and (every later in 0..found.size {
      every earlier in 0..later { comes_before(found[earlier], found[later]) }
    })
    and every screen in design.narrowest..=design.widest {
      every from: Int {
        every problem: Problem {
          if kind(problem) == wanted and has_problem(design, from, screen, problem) {
            any warning in found { warning.has(screen) }
          }
        }
      }
    }
}
