// A design, laid out at every width in its range. No width is skipped or guessed from its
// neighbors, since a tier or the sidebar can leave a wider screen with fewer columns.
import ./design { Design, Tier }
import ./layout { Layout, lay_out }
import ./runs { Run, are_runs_of, runs_of }

// No two tiers have the same start, so each begins a new shape.
pub data Shape { columns: Int, has_sidebar: Bool, tier: Tier }

// The widths from one breakpoint up to the next, which make one tooth of the sawtooth.
pub type Band = Run<Shape>

pub type Survey { pub readonly design: Design, pub readonly layouts: List<Layout> }
  claim @layouts.size == @design.widest - @design.narrowest + 1
  claim every i, layout in @layouts { layout == lay_out(@design, @design.narrowest + i) }

pub fn Survey.new(design: Design) -> Survey {
  claim never panics
  claim result.design == design

  var layouts = List<Layout>()
  for screen in design.narrowest..=design.widest { layouts.push(lay_out(design, screen)) }
  Survey { design, layouts }
}

pub fn Survey.at(self, screen: Int) -> Layout {
  require @design.covers(screen)
  claim result == lay_out(@design, screen)

  @layouts[screen - @design.narrowest]
}

pub fn shape_of(design: Design, layout: Layout) -> Shape {
  tier = design.tier_at(layout.screen)
  Shape { columns: layout.columns, has_sidebar: layout.has_sidebar(), tier }
}

pub fn Survey.bands(self) -> List<Band> {
  claim are_runs_of(result, @design.narrowest, @layouts.map(it => shape_of(@design, it)))

  // No band has the wrong number of columns for any width in it.
  claim every band in result {
    every screen in band.from..=band.to {
      @design.covers(screen) and lay_out(@design, screen).columns == band.value.columns
    }
  }

  // Each tier that starts inside the range begins a band.
  claim every tier in @design.tiers {
    if @design.covers(tier.start) {
      any band in result { band.from == tier.start }
    }
  }

  shapes = @layouts.map(it => shape_of(@design, it))
  prove every tier in @design.tiers {
    if @design.narrowest < tier.start <= @design.widest {
      shapes[tier.start - @design.narrowest].tier.start == tier.start
        and shapes[tier.start - @design.narrowest - 1].tier.start < tier.start
    }
  }

  runs_of(@design.narrowest, shapes)
}

// The layout with the widest card. Of several, it's the one on the narrowest screen.
pub fn Survey.with_widest_card(self) -> Layout {
  claim @layouts.has(result)
  claim every layout in @layouts { layout.card <= result.card }

  var widest = @layouts[0]
  for layout in @layouts {
    if layout.card > widest.card { widest = layout }
  }

  widest
}
