// Reads a list of screens that's pasted from a spreadsheet or an analytics report.
import csv
import ./project { Screens }
import ./reading { read_density, read_visits, read_width }
import ./screens { Screen, density_text, most_screens }

pub data BadReport { reason: Text }

// Each line has a width, a density and a number of visits, and may have a name before them. One bad
// line refuses them all, since leaving a screen out would change the plan without anyone noticing.
pub fn read_report(text: Str) -> Screens {
  var found = List<Screen>()
  var may_be_heading = true
  for index, line in text.lines() {
    if line.is_blank() { continue }
    is_heading = may_be_heading and not line.bytes.any(byte => byte.is_digit())
    may_be_heading = false
    if is_heading { continue }

    screen = read_line(line) catch bad {
      fail BadReport { reason: "Line {index + 1}: {bad.reason}" }
    }

    found.push(screen)
  }

  if found.is_empty() { fail BadReport { reason: "There are no screens here yet." } }
  count = found.size
  Screens.of(found)
    else fail BadReport { reason: "That's {count} screens, and the most is {most_screens}." }
}

fn read_line(line: Str) -> Screen {
  cells = cells_in(line)
  if not 3 <= cells.size <= 4 {
    fail BadReport { reason: "It needs a width, a density and a number of visits." }
  }

  name = if cells.size == 4 { cells[0].trim() } else { "" }
  screen_from(name, cells[cells.size - 3..]) catch problem {
    fail BadReport { reason: problem.advice }
  }
}

fn screen_from(name: Str, figures: [Text]) -> Screen {
  (width, density) = (read_width(figures[0]), read_density(figures[1]))
  Screen {
    name: if name.is_empty() { "{width} at {density_text(density)}×" } else { name },
    width,
    density,
    visits: read_visits(figures[2]),
  }
}

// A quotation mark only opens a quoted cell if it's the first thing in it, spaces aside.
const quoting = csv.Leniency { quotes: :allow_bare, trim_around_quotes: true }

fn cells_in(line: Str) -> List<Text> {
  separator = separator_in(line)
  rows = csv.rows(csv.repair(line, separator, quoting), separator) catch _ {
    fail BadReport { reason: "Its quotation marks don't pair up." }
  }

  // The repair starts a new row at a lone CR.
  [cells] = rows else fail BadReport { reason: "It has a line break inside it." }
  cells
}

// A comma can be part of a figure, so it only separates cells if nothing else does. A quoted name
// can hold anything, so it's skipped, in several parts if it has doubled marks.
fn separator_in(line: Str) -> csv.Separator {
  var rest = line.trim_start_chars(ascii_set(" "))
  while rest.strip_prefix("\"") is some(quoted) { rest = quoted.cut('"').1 else "" }
  if rest.has('\t') { '\t' } else if rest.has(';') { ';' } else { ',' }
}
