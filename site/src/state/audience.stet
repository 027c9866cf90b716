// The changes that can be made to the expected screens.
import ../rules/project { Screens }
import ../rules/reading { read_density, read_visits, read_width }
import ../rules/screens { Screen, most_screens, plain_density }
import ./cursor
import ./store
import ./work

pub type Cell = name | width | density | visits

pub live is_full = work.screens.size >= most_screens

pub fn replace_all(next: Screens) { store.change(project => project.screens = next) }

// A new screen starts at the cursor's width, which is sure to be inside the range.
pub fn add() {
  screen = Screen { name: "New screen", width: cursor.screen, density: plain_density, visits: 100 }
  store.change(project => if project.screens.size < most_screens { project.screens.push(screen) })
}

pub fn remove(position: Size) {
  store.change(project => if position < project.screens.size {
    _ = project.screens.remove(position)
  })
}

// Fails with `Unreadable` if the text doesn't suit the cell.
pub fn enter(position: Size, cell: Cell, text: Str) {
  var screen = work.screens.get(position) else return
  match cell {
    :name => screen.name = text.trim()
    :width => screen.width = read_width(text)
    :density => screen.density = read_density(text)
    :visits => screen.visits = read_visits(text)
  }

  store.change(project => if position < project.screens.size { project.screens[position] = screen })
}
