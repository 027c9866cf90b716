// Reads a list of screens that's pasted from a spreadsheet or an analytics report.
import csv
import ./project { Screens }
import ./reading { Unreadable, read_density, read_visits, read_width }
import ./screens { Screen, density_text, most_screens }

pub data BadReport { reason: Text }

// What can be wrong with a line, apart from its figures.
table Misshapen | advice: Str {
  unclosed      | "Its quotation marks don't pair up."
  after_quote   | "It has text after a closing quotation mark. Quote the whole name or figure."
  line_break    | "It has a line break inside it."
  cell_count    | "It needs a width, a density and a number of visits."
  extra_number  | "It has a number too many. Write the width as one number with no comma, or quote the name."
  split_name    | "What's before its figures isn't one cell. Quote the whole name, and double any quotation mark in it."
}

// Each line has a width, a density and a number of visits, and may have a name before them. One bad
// line refuses them all, since leaving a screen out would change the plan without anyone noticing.
pub fn read_report(text: Str) -> Screens {
  var found = List<Screen>()
  var may_be_heading = true
  for index, line in text.lines() {
    if line.is_blank() { continue }
    is_heading = may_be_heading and not has_digit(line)
    may_be_heading = false
    if is_heading { continue }

    screen = read_line(line) catch bad {
      fail BadReport { reason: "Line {index + 1}: {bad.reason}" }
    }

    found.push(screen)
  }

  if found.is_empty() { fail BadReport { reason: "There are no screens here yet." } }
  count = found.size
  Screens.of(found)
    else fail BadReport { reason: "That's {count} screens, and the most is {most_screens}." }
}

fn read_line(line: Str) -> Screen {
  screen_in(line) catch problem {
    advice = match problem {
      Misshapen(fault) if fault is (:unclosed | :line_break | :extra_number) => fault.advice
      Misshapen(fault) => (fault_in_name(line) else fault).advice
      Unreadable(figure) => fault_in_name(line)?.advice else figure.advice
    }

    fail BadReport { reason: advice }
  }
}

fn screen_in(line: Str) -> Screen {
  cells = cells_in(line)
  if not 3 <= cells.size <= 4 { fail Misshapen.cell_count }

  // A number may be the first part of a width, as in "1,920", or a width before a height. If it's
  // quoted, the line has a mark before any digit.
  name = if cells.size == 4 { cells[0].trim() } else { "" }
  if is_number(name) and has_digit(line.cut('"').0) { fail Misshapen.extra_number }

  screen_from(name, cells[cells.size - 3..])
}

// For a line that can't be read, this is none unless it could be with another name.
fn fault_in_name(line: Str) -> Misshapen? {
  var cuts = List<Size>()
  for at, byte in line.bytes {
    if byte is (',' | ';' | '\t') { cuts.push(at) }
  }

  // Each figure comes after a separator, and they can hold three more: "2,625" and "1,200,000".
  for at in cuts[max(cuts.size - 6, 0)..] {
    _ = screen_in("Name{line[at..]}") catch _ { continue }
    last_cell = line[..at].cut_last(line[at]).1 else ""
    return if is_number(last_cell.trim()) { :extra_number } else { :split_name }
  }

  none
}

fn has_digit(text: Str) -> Bool { text.bytes.any(byte => byte.is_digit()) }

fn is_number(text: Str) -> Bool {
  not text.is_empty() and text.bytes.all(byte => byte.is_digit())
}

fn screen_from(name: Str, figures: [Text]) -> Screen {
  (width, density) = (read_width(figures[0]), read_density(figures[1]))
  Screen {
    name: if name.is_empty() { "{width} at {density_text(density)}×" } else { name },
    width,
    density,
    visits: read_visits(figures[2]),
  }
}

// A quotation mark only opens a quoted cell if it's the first thing in it, spaces aside.
const quoting = csv.Leniency { quotes: :allow_bare, trim_around_quotes: true }

fn cells_in(line: Str) -> List<Text> {
  separator = separator_in(line)
  rows = csv.rows(csv.repair(line, separator, quoting), separator) catch error {
    fail match error.kind {
      :text_after_quote => Misshapen.after_quote
      :bare_cr => Misshapen.line_break
      else => Misshapen.unclosed
    }
  }

  // The repair starts a new row at a lone CR.
  [cells] = rows else fail Misshapen.line_break
  cells
}

// A comma can be part of a figure, so it only separates cells if nothing else does. A quoted name
// can hold anything, so it's skipped, in several parts if it has doubled marks.
fn separator_in(line: Str) -> csv.Separator {
  var rest = line.trim_start_chars(ascii_set(" "))
  while rest.strip_prefix("\"") is some(quoted) { rest = quoted.cut('"').1 else "" }
  if rest.has('\t') { '\t' } else if rest.has(';') { ';' } else { ',' }
}
