// What the exported code leaves out, since it's made for the design's range alone.
import ./design { Design }
import ./screens { Screen }

// The expected screens that are outside the range. `all_visits` includes those inside it.
pub data LeftOut { screens: Int, visits: Int, all_visits: Int }

pub fn left_out(design: Design, screens: [Screen]) -> LeftOut? {
  // One screen is enough, on either side, even if it has no visits.
  claim (result is none)
    == every screen in screens { design.narrowest <= screen.width <= design.widest }

  claim if result is some(found) {
    found.screens == screens.count(it => it.width < design.narrowest or it.width > design.widest)
      and found.visits == screens.sum(it => {
        if it.width < design.narrowest or it.width > design.widest { Int(it.visits) } else { 0 }
      })
      and found.all_visits == screens.sum(it => Int(it.visits))
  }

  outside = screens.filter(screen => not design.covers(screen.width))
  if outside.is_empty() { return none }
  LeftOut { screens: outside.size, visits: visits_of(outside), all_visits: visits_of(screens) }
}

fn visits_of(screens: [Screen]) -> Int { screens.sum(screen => Int(screen.visits)) }
