// What each warning means. This is written from the design and its layouts alone, and shares
// nothing with the code that finds the warnings.
part of warnings

// Whether the screen has this problem. The figure in `squeezed` or `capped` is about a whole
// stretch of screens, so it's left to `has_right_figures`.
spec fn has_problem(design: Design, screen: Int, problem: Problem) -> Bool {
  if not design.covers(screen) { return false }

  (layout, tier) = (lay_out(design, screen), design.tier_at(screen))
  match problem {
    :squeezed(_) => layout.card < tier.min_card
    :half_empty(cards, columns) =>
      columns == layout.columns and cards == design.products % columns and 0 < 2 * cards <= columns
    :lost_columns(before, after) => design.has_sidebar
      and design.narrowest < design.sidebar_from <= screen
      and before == lay_out(design, design.sidebar_from - 1).columns
      and after == lay_out(design, design.sidebar_from).columns
      and layout.columns < before
    :capped(_) =>
      layout.card == tier.max_card and fits(design, screen, layout.columns, tier.max_card + 1)
  }
}

spec fn has_right_figures(design: Design, warning: Warning) -> Bool {
  (from, to) = (warning.from, warning.to)
  match warning.value {
    :squeezed(card) => (every screen in from..=to { lay_out(design, screen).card >= card })
      and any screen in from..=to { lay_out(design, screen).card == card }
    :half_empty(_, _) => true
    :lost_columns(before, after) => from == design.sidebar_from and after < before
    :capped(margin) => (every screen in from..=to {
      lay_out(design, screen).right_margin <= margin
    }) and any screen in from..=to { lay_out(design, screen).right_margin == margin }
  }
}

// Every width in the warning has its problem, and the widths just outside it don't.
spec fn is_true(design: Design, warning: Warning) -> Bool {
  design.narrowest <= warning.from <= warning.to <= design.widest
    and (every screen in warning.from..=warning.to { has_problem(design, screen, warning.value) })
    and not has_problem(design, warning.from - 1, warning.value)
    and not has_problem(design, warning.to + 1, warning.value)
    and has_right_figures(design, warning)
}

// The warnings are listed in this order.
type Kind = squeezed | half_empty | lost_columns | capped

spec fn kind(problem: Problem) -> Kind {
  match problem {
    :squeezed(_) => :squeezed
    :half_empty(_, _) => :half_empty
    :lost_columns(_, _) => :lost_columns
    :capped(_) => :capped
  }
}

spec fn comes_before(earlier: Warning, later: Warning) -> Bool {
  Int(kind(earlier.value)) < Int(kind(later.value))
    or (kind(earlier.value) == kind(later.value) and earlier.to < later.from)
}

spec fn is_warned_of(found: [Warning], screen: Int, problem: Problem) -> Bool {
  any warning in found { warning.has(screen) and kind(warning.value) == kind(problem) }
}

// These are the warnings of one kind: all of them, each once, and nothing else.
spec fn are_all_of_kind(found: [Warning], design: Design, wanted: Kind) -> Bool {
  (every warning in found { kind(warning.value) == wanted and is_true(design, warning) })
    and are_in_order(found)
    and every screen in design.narrowest..=design.widest {
      every problem: Problem {
        if kind(problem) == wanted and has_problem(design, screen, problem) {
          any warning in found { warning.has(screen) }
        }
      }
    }
}
