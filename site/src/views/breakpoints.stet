// The bands as a table, for copying into a design system.
import fields
import extra/data_table
import ../rules/design { most_tiers }
import ../rules/rows { in_last_row, is_half_empty }
import ../rules/survey { Band }
import ../state/cursor
import ../state/work
import ./words { span_text }

data Line { from: Int, to: Int, columns: Int, change: Text, cards: Text, starts_tier: Bool }
Line is fields.Fields

const headings = [
  data_table.column("from", "Screen width", sortable: false),
  data_table.column("change", "What changes", sortable: false),
  data_table.column("columns", "Columns", sortable: false),
  data_table.column("cards", "Card width", sortable: false, numeric: true),
  data_table.column("last_row", "Last row", has_data: false),
]

// Each tier, and the sidebar, can start again from one column and go up to 40, so no design has
// more bands than this. A table with no pages at all would cut its columns to equal widths.
const one_page = data_table.Query { page_size: (most_tiers + 1) * 40 }

fn lines_of(bands: [Band]) -> List<Line> {
  var lines = List<Line>()
  for i, band in bands {
    lines.push(Line {
      from: band.from,
      to: band.to,
      columns: band.value.columns,
      change: if i == 0 { "Narrowest screen" } else { change_between(bands[i - 1], band) },
      cards: "{span_text(work.survey.at(band.from).card, work.survey.at(band.to).card)} px",
      starts_tier: i > 0 and band.from == band.value.tier.start,
    })
  }

  lines
}

fn change_between(before: Band, after: Band) -> Text {
  sidebar_appears = before.value.has_sidebar != after.value.has_sidebar
  lost = before.value.columns - after.value.columns
  columns = lost.abs().with_noun("column", "columns")

  if before.value.tier != after.value.tier {
    start = "Tier {work.design.position_at(after.from) + 1} starts"
    cause = if sidebar_appears { "{start} and sidebar appears" } else { start }
    if lost == 0 { return cause }
    return "{cause}, {if lost > 0 { "losing" } else { "gaining" }} {columns}"
  }

  if not sidebar_appears { return "Gains a column" }
  if lost == 0 { "Sidebar appears" } else { "Sidebar takes {columns}" }
}

pub view Breakpoints() {
  live table = data_table.table(lines_of(work.bands), line => "{line.from}", headings, one_page)

  <section class="panel" id="breakpoints">
    <header><h2>{(work.bands.size - 1).with_noun("breakpoint", "breakpoints")}</h2></header>
    <data_table.Table table={@table} label="Breakpoints" cards={false}>
      view cell(line, field) {
        match field {
          "from" => <Widths line={line}/>
          "last_row" => <LastRow columns={line.columns}/>
          else => "{@table.cell_text(line, field)}"
        }
      }
    </data_table.Table>
  </section>
}

view Widths(line: Line) {
  <button
    class="link"
    aria-current={line.from <= cursor.screen <= line.to}
    on.click={cursor.show(line.from)}
  >
    "{span_text(line.from, line.to)} px"
  </button>
  if line.starts_tier { <small>{line.change}</small> }
}

view LastRow(columns: Int) {
  live cards = in_last_row(work.design.products, columns)

  <span class="last-row" class.half-empty={is_half_empty(work.design.products, columns)}>
    <span>
      if @cards == columns { "Full" } else { "{@cards} of {columns}" }
    </span>
    for place in 0..columns { <i class.filled={place < @cards}></i> }
  </span>
}
