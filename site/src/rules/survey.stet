// A design, laid out at every width in its range. No width is skipped or guessed from its
// neighbors, since the sidebar means that a wider screen can have fewer columns.
import ./design { Design }
import ./layout { Layout, lay_out }
import ./runs { Run, are_runs_of, runs_of }

pub data Shape { columns: Int, has_sidebar: Bool }

// The widths from one breakpoint up to the next, which make one tooth of the sawtooth.
pub type Band = Run<Shape>

pub type Survey { pub readonly design: Design, pub readonly layouts: List<Layout> }
  claim @layouts.size == @design.widest - @design.narrowest + 1
  claim every i, layout in @layouts { layout == lay_out(@design, @design.narrowest + i) }

pub fn Survey.new(design: Design) -> Survey {
  claim never panics
  claim result.design == design

  var layouts = List<Layout>()
  for screen in design.narrowest..=design.widest { layouts.push(lay_out(design, screen)) }
  Survey { design, layouts }
}

pub fn Survey.at(self, screen: Int) -> Layout {
  require @design.covers(screen)
  claim result == lay_out(@design, screen)

  @layouts[screen - @design.narrowest]
}

pub fn shape_of(layout: Layout) -> Shape {
  Shape { columns: layout.columns, has_sidebar: layout.has_sidebar() }
}

pub fn Survey.bands(self) -> List<Band> {
  claim are_runs_of(result, @design.narrowest, @layouts.map(shape_of))

  // No band has the wrong number of columns for any width in it.
  claim every band in result {
    every screen in band.from..=band.to {
      @design.covers(screen) and lay_out(@design, screen).columns == band.value.columns
    }
  }

  runs_of(@design.narrowest, @layouts.map(shape_of))
}

// The layout with the widest card. Of several, it's the one on the narrowest screen.
pub fn Survey.with_widest_card(self) -> Layout {
  claim @layouts.has(result)
  claim every layout in @layouts { layout.card <= result.card }

  var widest = @layouts[0]
  for layout in @layouts {
    if layout.card > widest.card { widest = layout }
  }

  widest
}
