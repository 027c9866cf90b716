// Everything that a person enters, as it's saved.
import codec
import json { Json }
import ./audiences { Audience }
import ./design { Design, Measures }
import ./plan { Budget }
import ./screens { Screen, most_screens }

pub type Screens = List<Screen> where it.size <= most_screens

pub data Project {
  design: Design = Measures {},
  screens: Screens = Audience.mixed.screens(),
  budget: Budget = 4,
  own_widths: Text = "300, 600, 900",
  uses_own_widths: Bool = false,
}

// What's typed as one's own widths, if they're to be used.
pub fn Project.wanted_widths(self) -> Str? {
  if @uses_own_widths { @own_widths } else { none }
}

// An old link has to be read as the version that it was made with, just as a saved project does.
pub Project is Json { is_saved = true }

const link_prefix = "project="

// A link holds the project after its "#", so none of it is sent to whoever hosts the page.
pub fn Project.fragment(self) -> Text { link_prefix + codec.base64_url(json.encode(self)) }

pub fn is_shared(fragment: Str) -> Bool { fragment.starts_with(link_prefix) }

// This is none if the link was cut short, or holds a design that can't be laid out.
pub fn from_fragment(fragment: Str) -> Project? {
  bytes = try codec.from_base64_exact(try fragment.strip_prefix(link_prefix), codec.base64_url_safe)
  json.try_decode<Project>(try bytes.utf8())
}

test "a project comes back from its link" (name: Text, budget: Budget) {
  project = Project {
    budget,
    screens: [Screen { name, width: 390, density: 2_625_000, visits: 1 }],
  }

  expect from_fragment(project.fragment()) == project
}
