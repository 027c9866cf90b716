import ./chooser { Visits }
import ./design { Measures, ScreenWidth }

const desks: Design = Measures { narrowest: 1024, widest: 1920 }

fn at(width: ScreenWidth, visits: Visits = 1) -> Screen {
  Screen { name: "", width, density: 1000, visits }
}

expect left_out(desks, []) is none
expect left_out(desks, [at(1920), at(1024)]) is none

expect left_out(desks, [at(1921, 1), at(1500, 20), at(1023, 300), at(1921, 0)])
  == LeftOut { screens: 3, visits: 301, all_visits: 321 }
