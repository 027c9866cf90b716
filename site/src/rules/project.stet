// Everything that a person enters, as it's saved.
import json { Json }
import ./audiences { Audience }
import ./design { Design, Measures }
import ./plan { Budget }
import ./screens { Screen, most_screens }

pub type Screens = List<Screen> where it.size <= most_screens

pub data Project {
  design: Design = Measures {},
  screens: Screens = Audience.mixed.screens(),
  budget: Budget = 4,
  own_widths: Text = "300, 600, 900",
}

pub Project is Json
