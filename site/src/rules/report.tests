import ./design { ScreenWidth }

fn refusal(text: Str) -> Text {
  _ = read_report(text) catch bad { return bad.reason }
  "none"
}

test "commas, tabs and semicolons all separate cells, and a heading is skipped" {
  report =
    "Size,Ratio,Sessions\r\n390x844, 3, 1200\r\n\r\nLaptop\t1536\t1.25\t2,500\nPixel;412;2,625;7\n"
  expect read_report(report) == [
    Screen { name: "390 at 3×", width: 390, density: 3_000_000, visits: 1200 },
    Screen { name: "Laptop", width: 1536, density: 1_250_000, visits: 2500 },
    Screen { name: "Pixel", width: 412, density: 2_625_000, visits: 7 },
  ]
}

test "a quoted cell can hold a comma" {
  expect read_report(`"iPad, sideways",1180,2,"1,200"`)
    == [Screen { name: "iPad, sideways", width: 1180, density: 2_000_000, visits: 1200 }]
}

test "a name can have an inch mark" {
  for line in [`27" iMac, 2560, 2, 300`, "27\" iMac\t2560\t2\t300", `"27"" iMac",2560,2,300`] {
    expect read_report(line)
      == [Screen { name: `27" iMac`, width: 2560, density: 2_000_000, visits: 300 }]
  }
}

test "a quoted cell can have spaces around it" {
  expect read_report(`390, 3, "1,200"` + "\n" + `"Pixel, big" , 412, 2.625, "900"`) == [
    Screen { name: "390 at 3×", width: 390, density: 3_000_000, visits: 1200 },
    Screen { name: "Pixel, big", width: 412, density: 2_625_000, visits: 900 },
  ]
}

test "a quoted name can hold a semicolon or a tab, whatever separates the cells" {
  for name in ["Pixel; big", "Pixel\tbig"] {
    expect read_report("\"{name}\",412,2.625,900")
      == [Screen { name, width: 412, density: 2_625_000, visits: 900 }]
  }
}

expect refusal("") == "There are no screens here yet."
expect refusal("390,3,1\n\n390,3") == "Line 3: It needs a width, a density and a number of visits."
expect refusal("390,3,1\nTotal,,").starts_with("Line 2: A screen's width")
expect refusal("390,9,1").starts_with("Line 1: A density")
expect refusal("390,3,1,200") == extra_number
expect refusal("Phone,3,1,200").starts_with("Line 1: A screen's width")
expect refusal(`Pixel, "412" px, 2, 9`).starts_with("Line 1: It has text after a closing")
expect refusal(`"390,3,1`) == "Line 1: Its quotation marks don't pair up."
expect refusal("390,3,1\n".repeat(200)) == "none"
expect refusal("390,3,1\n".repeat(201)) == "That's 201 screens, and the most is 200."

test "no text makes it panic" (text: Text) { _ = refusal(text) }

table Piece | text: Str {
  letter    | "a"
  space     | " "
  mark      | "\""
  comma     | ","
  semicolon | ";"
  tab       | "\t"
}

type Padding = Int where 0 <= it <= 2
data Style { is_quoted: Bool, before: Padding, after: Padding }

fn Style.write(self, cell: Str, needs_quoting: Bool = false) -> Text {
  inner = if @is_quoted or needs_quoting { "\"{cell.replace("\"", "\"\"")}\"" } else { Text(cell) }
  " ".repeat(@before) + inner + " ".repeat(@after)
}

test "a screen reads back, however its cells are quoted and spaced" (
  pieces: List<Piece>,
  styles: (Style, Style, Style, Style),
) {
  name = pieces.map(piece => piece.text).join("")
  unnamed = Screen { name: "412 at 2.625×", width: 412, density: 2_625_000, visits: 1200 }

  // Each separator comes with the characters that a cell has to be quoted to hold.
  for (separator, reserved) in [("\t", "\t"), (";", "\t;"), (",", "\t;,")] {
    needs_quoting = name.trim().starts_with("\"") or name.bytes.any(byte => reserved.has(byte))
    figures = [
      styles.1.write("412"),
      styles.2.write("2.625"),
      styles.3.write("1,200", needs_quoting: separator == ","),
    ].join(separator)

    expect read_report(styles.0.write(name, needs_quoting: needs_quoting) + separator + figures)
      == [if name.is_blank() { unnamed } else { Screen { ..unnamed, name: name.trim() } }]
    expect read_report(figures) == [unnamed]
  }
}

test "a quoted cell that's never closed is refused, wherever it is" (padding: Padding) {
  var cells: List<Text> = ["Pixel", "412", "2.625", "900"]
  at = each(0..4)
  cells[at] = " ".repeat(padding) + "\"" + cells[at]
  expect refusal("390,3,1\n" + cells.join(each("\t", ";", ",")))
    == "Line 2: Its quotation marks don't pair up."
}

test "every short line of strict CSV has the cells that CSV gives it" {
  var lines: List<Text> = [""]
  for _ in 0..6 {
    lines = lines.flat_map(line => Piece.all.map(piece => line + piece.text))
    for line in lines {
      separator: csv.Separator = if line.has('\t') {
        '\t'
      } else if line.has(';') {
        ';'
      } else {
        ','
      }

      rows = csv.rows(line, separator) catch _ { continue }
      expect [cells_in(line)] == rows
    }
  }
}

// A lone CR doesn't end a line, so all but the first of these screens could get lost.
expect refusal("390,3,1\r412,2,5") == "Line 1: It has a line break inside it."

const extra_number = "Line 1: It has a number too many. Write the width as one number with no comma, or quote the name."
const split_name = "Line 1: What's before its figures isn't one cell. Quote the whole name, and double any quotation mark in it."

test "a name that's only digits is refused unless it's quoted" {
  for line in ["1,920, 1, 5000", "1920,1080,1,500", "1920\t1080\t1\t500", "13, 390, 3, 500"] {
    expect refusal(line) == extra_number
  }
}

test "a name that runs past its quotes, or has a separator in it, is told to be quoted whole" {
  for line in [`"Pixel" 7, 412, 2, 9`, "A; B, 390, 3, 4"] { expect refusal(line) == split_name }
}

test "a line with no name gives a screen of the width that was meant, or is refused for its digits" (
  width: ScreenWidth,
  height: ScreenWidth,
  padding: Padding,
) {
  separator = each(",", ";", "\t") + " ".repeat(padding)
  size = each("{width}", width.with_commas(), "{width}x{height}", "{width}{separator}{height}")
  line = " ".repeat(padding) + [size, "2", "500"].join(separator)
  screens = read_report(line) catch bad {
    is_one_cell = not size.contains(separator.first_bytes(1))
    expect if is_one_cell {
      bad.reason.contains("A screen's width")
    } else {
      bad.reason == extra_number
    }

    return
  }

  expect screens.map(screen => screen.width) == [width]
}

test "if only its name is at fault, a line is told to quote that, and is read once it has" (
  pieces: List<Piece>,
  style: Style,
) {
  // Each of its marks is one of a pair.
  name = pieces.map(piece => if piece == :mark { `"a"` } else { piece.text }).join("")
  separator = each(",", ";", "\t")
  visits = style.write("1,200,000", needs_quoting: separator == ",")
  density = style.write("2,625", needs_quoting: separator == ",")
  figures = ["", style.write("412"), density, visits].join(separator)

  screens = read_report(name + figures) catch bad {
    expect bad.reason == split_name
    read_report(style.write(name, needs_quoting: true) + figures)
  }

  expect screens.map(it => (it.width, it.density, it.visits)) == [(412, 2_625_000, 1_200_000)]
}

test "after a name, a width in two parts isn't taken for the rest of the name" {
  for line in ["Monitor, 1,920, 1, 5000", "Monitor\t1920\t1080\t1\t500"] {
    expect refusal(line) == extra_number
  }
}

test "a name of digits is refused before a bad figure is" {
  expect refusal(each("007, 390, 3, 5", "13, 390, 9, 5")) == extra_number
}

test "a name can be a number with a point, or digits that are quoted after a space" {
  expect read_report("7.5, 390, 3, 5")[0].name == "7.5"
  expect read_report(` "13" , 390, 3, 5`)[0].name == "13"
}

test "a heading and an empty line count toward a refused line's number" {
  expect refusal("Name,Width,Ratio,Visits\n\n390, 3, 5\nDesk, big, 1920, 1, 5")
    == split_name.replace("Line 1", "Line 4")
}

test "an unclosed quotation mark or a line break is named first, whatever is wrong with the name" {
  expect refusal(`"Pixel, 7, 412, 2, 9`) == "Line 1: Its quotation marks don't pair up."
  expect refusal("Pixel\rbig, 7, 412, 2, 9") == "Line 1: It has a line break inside it."
}

test "a name is only blamed for its pieces if good figures come after them" {
  expect refusal("Desk, big, 1920, 9, 5")
    == "Line 1: It needs a width, a density and a number of visits."
  expect refusal("A; B; C, 390, 3, 4") == split_name
}

test "a byte-order mark doesn't hide whether a name is quoted" {
  expect refusal("\u{feff}13, 390, 3, 5") == extra_number
  expect read_report("\u{feff}\"13\", 390, 3, 5")[0].name == "13"
}
