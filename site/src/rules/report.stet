// Reads a list of screens that's pasted from a spreadsheet or an analytics report.
import csv
import ./project { Screens }
import ./reading { Unreadable, read_density, read_visits, read_width }
import ./screens { Screen, density_text, most_screens }

pub data BadReport { reason: Text }

// Each line has a width, a density and a number of visits, and may have a name before them. One bad
// line refuses them all, since leaving a screen out would change the plan without anyone noticing.
pub fn read_report(text: Str) -> Screens {
  var found = List<Screen>()
  var may_be_heading = true
  for index, line in text.lines() {
    if line.is_blank() { continue }
    is_heading = may_be_heading and not has_digit(line)
    may_be_heading = false
    if is_heading { continue }

    screen = read_line(line) catch bad {
      fail BadReport { reason: "Line {index + 1}: {bad.reason}" }
    }

    found.push(screen)
  }

  if found.is_empty() { fail BadReport { reason: "There are no screens here yet." } }
  count = found.size
  Screens.of(found)
    else fail BadReport { reason: "That's {count} screens, and the most is {most_screens}." }
}

// What a line's cells come to, as they're read from its start.
type Outcome = screen(Screen) | unsplit(Unsplit) | cell_count | bad_figure(Unreadable)

// Why a line can't be split into cells.
type Unsplit = unclosed | line_break | after_quote

// `name` is the first cell, if there are four.
data Reading { outcome: Outcome, name: Text = "" }

// What stands before a line's figures. It's `fine` too if they can't be found.
type Lead = fine | number | split_name

// The first row that matches gives the line's reason.
fn read_line(line: Str) -> Screen {
  reading = read_cells(line)
  reason = match (reading.outcome, lead_of(line, reading)) {
    // Either of these hides where the line's cells end, so it has to be mended first.
    (:unsplit(:unclosed), _) => "Its quotation marks don't pair up."
    (:unsplit(:line_break), _) => "It has a line break inside it."

    // A wrong lead can cause any of the faults below, whose advice would then miss the point.
    (_, :number) =>
      "It has a number too many. Write the width as one number with no comma, or quote the name."
    (_, :split_name) => "What's before its figures isn't one cell. Quote the whole name, and double any quotation mark in it."

    (:unsplit(:after_quote), :fine) =>
      "It has text after a closing quotation mark. Quote the whole name or figure."
    (:cell_count, :fine) => "It needs a width, a density and a number of visits."
    (:bad_figure(figure), :fine) => figure.advice
    (:screen(screen), :fine) => return screen
  }

  fail BadReport { reason }
}

fn read_cells(line: Str) -> Reading {
  cells = cells_in(line) catch fault { return Reading { outcome: :unsplit(fault) } }
  if not 3 <= cells.size <= 4 { return Reading { outcome: :cell_count } }

  name = if cells.size == 4 { cells[0].trim() } else { "" }
  screen = screen_from(name, cells[cells.size - 3..]) catch figure {
    return Reading { outcome: :bad_figure(figure), name }
  }

  Reading { outcome: :screen(screen), name }
}

// A bare number may be the first part of a width, as in "1,920", or a width before a height.
fn lead_of(line: Str, reading: Reading) -> Lead {
  if is_number(reading.name) and not is_name_quoted(line) { return :number }
  if reading.outcome is :screen(_) { return :fine }

  // The line can't be read from its start. If it still ends in good figures, what's before them is
  // to blame.
  at = separator_before_figures(line) else return :fine
  last_cell = line[..at].cut_last(line[at]).1 else ""
  if is_number(last_cell.trim()) { :number } else { :split_name }
}

// Each of the three figures comes after a separator, and they can hold three more, as "2,625" and
// "1,200,000" do.
const most_separators = 6

// Any of a line's last separators may be the one, since a name can hold them all.
fn separator_before_figures(line: Str) -> Size? {
  var separators = List<Size>()
  for at, byte in line.bytes {
    if byte is (',' | ';' | '\t') { separators.push(at) }
  }

  separators[max(separators.size - most_separators, 0)..].first_where(at => has_figures(line[at..]))
}

// Whether a line's end, from a separator on, has three good figures after its first cell.
fn has_figures(end: Str) -> Bool {
  cells = cells_in(end) catch _ { return false }
  if cells.size != 4 { return false }
  _ = screen_from("", cells[1..]) catch _ { return false }
  true
}

// The cells have lost their quotation marks, so this looks at the first one as it was written.
fn is_name_quoted(line: Str) -> Bool { line.cut(separator_in(line)).0.has('"') }

fn has_digit(text: Str) -> Bool { text.bytes.any(byte => byte.is_digit()) }

fn is_number(text: Str) -> Bool {
  not text.is_empty() and text.bytes.all(byte => byte.is_digit())
}

fn screen_from(name: Str, figures: [Text]) -> Screen {
  (width, density) = (read_width(figures[0]), read_density(figures[1]))
  Screen {
    name: if name.is_empty() { "{width} at {density_text(density)}×" } else { name },
    width,
    density,
    visits: read_visits(figures[2]),
  }
}

// A quotation mark only opens a quoted cell if it's the first thing in it, spaces aside.
const quoting = csv.Leniency { quotes: :allow_bare, trim_around_quotes: true }

fn cells_in(line: Str) -> List<Text> {
  separator = separator_in(line)
  rows = csv.rows(csv.repair(line, separator, quoting), separator) catch error {
    fail match error.kind {
      :text_after_quote => Unsplit.after_quote
      :bare_cr => Unsplit.line_break
      else => Unsplit.unclosed
    }
  }

  // The repair starts a new row at a lone CR.
  [cells] = rows else fail Unsplit.line_break
  cells
}

// A comma can be part of a figure, so it only separates cells if nothing else does. A quoted name
// can hold anything, so it's skipped, in several parts if it has doubled marks.
fn separator_in(line: Str) -> csv.Separator {
  var rest = line.trim_start_chars(ascii_set(" "))
  while rest.strip_prefix("\"") is some(quoted) { rest = quoted.cut('"').1 else "" }
  if rest.has('\t') { '\t' } else if rest.has(';') { ';' } else { ',' }
}
