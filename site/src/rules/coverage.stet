// What the exported code leaves out, since it's made for the design's range alone.
import ./design { Design, Measures }
import ./layout { lay_out }
import ./screens { Screen }

// The expected screens that are outside the range. `all_visits` includes those inside it.
pub data LeftOut { screens: Int, visits: Int, all_visits: Int }

pub fn left_out(design: Design, screens: [Screen]) -> LeftOut? {
  // One screen is enough, on either side, even if it has no visits.
  claim (result is none)
    == every screen in screens { design.narrowest <= screen.width <= design.widest }

  claim if result is some(found) {
    found.screens == screens.count(it => it.width < design.narrowest or it.width > design.widest)
      and found.visits == screens.sum(it => {
        if it.width < design.narrowest or it.width > design.widest { Int(it.visits) } else { 0 }
      })
      and found.all_visits == screens.sum(it => Int(it.visits))
  }

  outside = screens.filter(screen => not design.covers(screen.width))
  if outside.is_empty() { return none }
  LeftOut { screens: outside.size, visits: visits_of(outside), all_visits: visits_of(screens) }
}

fn visits_of(screens: [Screen]) -> Int { screens.sum(screen => Int(screen.visits)) }

// The design with its range widened to hold every expected screen. That may leave no room for a
// card.
pub fn widened(design: Design, screens: [Screen]) -> Measures {
  claim every screen in screens { result.narrowest <= screen.width <= result.widest }
  claim result.narrowest <= design.narrowest and result.widest >= design.widest

  // An end only moves as far as a screen, and nothing else changes.
  claim result.narrowest == design.narrowest or any it in screens { it.width == result.narrowest }
  claim result.widest == design.widest or any it in screens { it.width == result.widest }
  claim result == Measures { ..design, narrowest: result.narrowest, widest: result.widest }

  // Nothing but a lack of room can be wrong with it, and the width that's named has none.
  claim if result.conflict() is some(conflict) {
    conflict is :no_room(width) and result.covers(width) and result.room(width) <= 0
  }

  var narrowest = design.narrowest, widest = design.widest
  for screen in screens {
    if screen.width < narrowest { narrowest = screen.width }
    if screen.width > widest { widest = screen.width }
  }

  Measures { ..design, narrowest, widest }
}

pub fn is_sidebar_left_out(design: Design) -> Bool {
  claim result
    == (design.has_sidebar and every screen in design.narrowest..=design.widest {
      not lay_out(design, screen).has_sidebar()
    })

  design.has_sidebar and design.sidebar_from > design.widest
}
