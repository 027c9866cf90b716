// Audiences to start from. The screens are real ones, and the numbers of visits are made up.
import ./chooser { Visits }
import ./design { ScreenWidth }
import ./screens { Density, Screen }

pub table Audience | label: Str {
  mixed            | "A mix"
  phones           | "Mostly phones"
  desks            | "Mostly desks"
}

table Device | label: Str | width: ScreenWidth | density: Density | mixed: Visits | phones: Visits
    | desks: Visits {
  small_phone    | "Small phone"     | 320  | 2_000_000 | 100  | 300  | 0
  budget_android | "Budget Android"  | 360  | 2_000_000 | 900  | 2100 | 100
  galaxy         | "Galaxy S"        | 360  | 3_000_000 | 700  | 1400 | 0
  iphone_se      | "iPhone SE"       | 375  | 2_000_000 | 400  | 700  | 0
  iphone         | "iPhone 14"       | 390  | 3_000_000 | 1700 | 2400 | 500
  pixel          | "Pixel"           | 412  | 2_625_000 | 900  | 1500 | 200
  iphone_max     | "iPhone Pro Max"  | 430  | 3_000_000 | 700  | 1000 | 0
  ipad           | "iPad"            | 820  | 2_000_000 | 400  | 200  | 200
  ipad_sideways  | "iPad, sideways"  | 1180 | 2_000_000 | 300  | 0    | 300
  small_laptop   | "Small laptop"    | 1366 | 1_000_000 | 700  | 100  | 1400
  macbook        | "MacBook"         | 1440 | 2_000_000 | 800  | 100  | 1700
  laptop         | "Windows laptop"  | 1536 | 1_250_000 | 800  | 0    | 1900
  monitor        | "Full HD monitor" | 1920 | 1_000_000 | 1300 | 200  | 2800
  wide_monitor   | "Wide monitor"    | 2560 | 1_000_000 | 300  | 0    | 900
}

pub fn Audience.screens(self) -> List<Screen> {
  all = Device.all.map(device => Screen {
    name: device.label,
    width: device.width,
    density: device.density,
    visits: match self {
      :mixed => device.mixed
      :phones => device.phones
      :desks => device.desks
    },
  })

  all.filter(screen => screen.visits > 0)
}

expect Audience.all.all(audience => audience.screens().sum(screen => Int(screen.visits)) == 10_000)
