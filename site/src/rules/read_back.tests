// Reads the exported CSS and HTML as a browser would, so that tests can try far more designs than
// the scripts do. It stands in for a browser, so it imports none of the code that it checks.

// A property's value, on screens of `from` px and wider.
data Declaration { from: Int, property: Text, value: Text }

pub type Sheet { declarations: List<Declaration> }

pub fn Sheet.new(css: Str) -> Sheet {
  var from = 0, declarations = List<Declaration>()
  for line in css.lines() {
    if line.starts_with("@media (min-width") { from = number_in(line, "(min-width: ", "px)") }

    // A rule may be all on one line.
    for part in (line.cut_last('{').1 else line).split(';') {
      (property, some(value)) = part.trim().cut_text(": ") else continue
      declarations.push(Declaration { from, property, value })
    }
  }

  Sheet { declarations }
}

// The value that's in force on this screen.
pub fn Sheet.declared(self, property: Str, screen: Int) -> Text {
  @declarations.last_where(it => it.from <= screen and it.property == property)?.value
    else panic("the property is declared")
}

pub data Grid { columns: Int, card: Int }

pub fn Sheet.grid_on(self, screen: Int) -> Grid {
  columns = @declared("--columns", screen).to_int() else panic("the columns are a number")
  overhead = number_in(@declared("--overhead", screen), "", "px")
  max_card = number_in(@declared("--card", screen), "min(", "px")
  Grid { columns, card: min(max_card, (screen - overhead) / columns) }
}

// An entry of `srcset`.
pub data Source { file: Text, width: Int }

// An entry of `sizes`, which reads `(min-width: from) min(cap, (100vw - overhead) / columns)`.
// The cap is in ten-thousandths of a pixel.
data Slot { from: Int, cap: Int, overhead: Int, columns: Int }

pub type Picture { pub readonly sources: List<Source>, slots: List<Slot> }

pub fn Picture.new(html: Str) -> Picture {
  Picture {
    sources: entries_of(html, "srcset").map(entry => {
      Source { file: entry.cut(' ').0, width: number_in(entry, " ", "w") }
    }),
    slots: entries_of(html, "sizes").map(entry => slot_in(entry)),
  }
}

// The smallest image that's enough for the first slot that applies. The density is in millionths.
pub fn Picture.taken(self, screen: Int, density: Int) -> Int? {
  slot = try @slots.first_where(it => it.from <= screen)

  // This is the slot's width times its columns, so that nothing has to be divided.
  row = min(slot.cap * slot.columns, (screen - slot.overhead) * 10_000)
  @sources
    .map(source => source.width)
    .filter(width => width * slot.columns * 10_000 * 1_000_000 >= row * density)
    .min()
}

fn entries_of(html: Str, attribute: Str) -> List<Text> {
  between(html, "{attribute}=\"", "\"").lines().map(line => Text(line.trim()))
}

fn slot_in(entry: Str) -> Slot {
  Slot {
    from: if entry.starts_with("(min-width") { number_in(entry, "(min-width: ", "px)") } else { 0 },
    cap: number_in(entry, "min(", ".") * 10_000 + number_in(entry, ".", "px,"),
    overhead: number_in(entry, "(100vw - ", "px)"),
    columns: number_in(entry, ") / ", ")"),
  }
}

fn number_in(text: Str, before: Str, after: Str) -> Int {
  between(text, before, after).to_int() else panic("a whole number is there")
}

fn between(text: Str, before: Str, after: Str) -> Text {
  (_, some(rest)) = text.cut_text(before) else panic("the text has what comes before")
  (inside, some(_)) = rest.cut_text(after) else panic("the text has what comes after")
  inside
}
