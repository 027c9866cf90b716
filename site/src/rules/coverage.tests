import ./chooser { Visits }
import ./design { Measures, ScreenWidth }

const desks: Design = Measures { narrowest: 1024, widest: 1920 }

fn at(width: ScreenWidth, visits: Visits = 1) -> Screen {
  Screen { name: "", width, density: 1_000_000, visits }
}

expect left_out(desks, []) is none
expect left_out(desks, [at(1920), at(1024)]) is none

expect left_out(desks, [at(1921, 1), at(1500, 20), at(1023, 300), at(1921, 0)])
  == LeftOut { screens: 3, visits: 301, all_visits: 321 }

expect widened(desks, []) == desks
expect widened(desks, [at(1500), at(390, 0), at(412)]) == Measures { ..desks, narrowest: 390 }
expect widened(desks, [at(7680), at(200)]) == Measures { ..desks, narrowest: 200, widest: 7680 }

test "widening can reach a sidebar that leaves no room, though the screen itself has some" {
  design: Design = Measures { widest: 900, sidebar_width: 1000 }
  expect widened(design, [at(1920)]).conflict() == :no_room(1024)
}

expect is_sidebar_left_out(Measures { widest: 1023 })
expect not is_sidebar_left_out(Measures { widest: 1024 })
