// The expected screens, to edit, with the image that each one gets.
import fields
import icons { Icon }
import extra/data_table
import widgets/toasts
import ../rules/audiences { Audience }
import ../rules/plan { image_for, need_on }
import ../rules/screens { Screen, density_text, most_screens }
import ../rules/tally { share }
import ../state/audience { Cell }
import ../state/work
import ./paste { PasteButton }
import ./presses { is_repeat }
import ./words { percent_text }

// The last three are none for a screen that's outside the range.
data Line {
  position: Size,
  screen: Screen,
  needs: Int? = none,
  gets: Int? = none,
  wasted: F64? = none,
}

Line is fields.Fields

const headings = [
  data_table.column("screen.name", "Screen"),
  data_table.column("screen.width", "Width"),
  data_table.column("screen.density", "Density"),
  data_table.column("screen.visits", "Visits"),
  data_table.column("needs", "Needs"),
  data_table.column("gets", "Gets"),
  data_table.column("wasted", "Wasted"),
  data_table.actions_column("Remove"),
]

const one_page = data_table.Query { page_size: most_screens }

live lines = List.filled_by(work.screens.size, position => line_at(position))

fn line_at(position: Size) -> Line {
  screen = work.screens[position]
  if not work.design.covers(screen.width) { return Line { position, screen } }

  needs = need_on(work.design, screen)
  gets = image_for(work.images, needs) else panic("a plan serves every screen")
  Line { position, screen, needs, gets, wasted: share(gets * gets - needs * needs, gets * gets) }
}

pub view ScreenTable() {
  var query = one_page

  // A press ends a cell's edit, which could sort the rows again and move a button from under the
  // pointer. So they keep their order until the click is over.
  var held: List<Line>? = none

  action hold_order() {
    restart if running

    @held = @lines
    await Window.wait_for(["click", "dragend", "keydown"])
    @held = none
  }

  live table = data_table.table(
    @held else @lines,
    line => "{line.position}",
    headings,
    @query,
    on.query: @query = value,
  )

  <section class="panel" id="screens">
    <header>
      <hgroup>
        <h2>"Expected screens"</h2>
        <p>{summary()}</p>
      </hgroup>
      <Examples/>
    </header>
    <data_table.Table
      table={@table}
      label="Expected screens"
      cards={false}
      empty="Add a screen, or pick an example."
      on.mousedown={if event.button == 0 { hold_order() }}
    >
      view cell(line, field) {
        <LineCell line={@lines.get(line.position) else line} field={field}/>
      }
    </data_table.Table>
    <div class="row">
      <button disabled={audience.is_full} on.click={add_screen()}>
        <Icon name={icons.plus}/>"Add a screen"
      </button>
      <PasteButton/>
    </div>
  </section>
}

fn summary() -> Text {
  counted = "{work.visits.with_commas()} {if work.visits == 1 { "visit" } else { "visits" }} from {work.counted_screens.size.with_noun("screen", "screens")}."
  outside = work.outside else return counted
  "{counted} That leaves out {outside.screens} outside {work.design.narrowest}–{work.design.widest} px."
}

fn add_screen() {
  audience.add()
  Window.focus("screen-name-{work.screens.size - 1}")
}

view Examples() {
  <div class="row" style.--gap="0.25rem 0.6rem">
    <small class="muted" id="examples-title">"Made-up examples"</small>
    <div class="segmented" role="group" aria-labelledby="examples-title">
      for example in Audience.all {
        <button
          class="small"
          aria-pressed={work.screens == example.screens()}
          on.click={audience.replace_all(example.screens())}
        >
          {example.label}
        </button>
      }
    </div>
  </div>
}

view LineCell(line: Line, field: Str) {
  match field {
    "screen.name" => <Entry line={line} cell={:name} text={line.screen.name}/>
    "screen.width" => <Entry line={line} cell={:width} text="{line.screen.width}"/>
    "screen.density" => <Entry
      line={line}
      cell={:density}
      text="{density_text(line.screen.density)}×"
    />
    "screen.visits" => <Entry line={line} cell={:visits} text={line.screen.visits.with_commas()}/>
    "needs" => if line.needs is some(needs) {
      "{needs} px"
    } else {
      <span class="muted">"Out of range"</span>
    }
    "gets" => if line.gets is some(gets) { <b class="gets">"{gets} px"</b> }
    "wasted" => if line.wasted is some(wasted) {
      <span class="wasted" style.--wasted={wasted}>{percent_text(wasted)}</span>
    }
    else => <button
      class="ghost icon small"
      aria-label="Remove {line.screen.name}"
      on.click={if not is_repeat(event) { audience.remove(line.position) }}
    >
      <Icon name={icons.x}/>
    </button>
  }
}

view Entry(line: Line, cell: Cell, text: Str) {
  fn enter(typed: Str) {
    audience.enter(line.position, cell, typed) catch problem {
      toasts.show("“{typed}” wasn't kept. {problem.advice}", kind: :error)
    }
  }

  <input
    id="screen-{cell.name}-{line.position}"
    class="entry {cell.name}"
    aria-label="{line.screen.name} {cell.name}"
    inputmode={if cell == :name { "text" } else { "decimal" }}
    autocomplete="off"
    value={text}
    on.change={enter(value)}
  />
}
