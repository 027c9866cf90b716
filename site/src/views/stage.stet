// The sketch and the sawtooth, with the controls that move along them.
import icons { Icon }
import ../state/cursor
import ../state/editing
import ../state/work
import ./sawtooth { Sawtooth }
import ./sketch { Sketch, Sum }

pub view Stage() {
  <section class="panel stage">
    <header>
      <h2 id="readout">
        "{cursor.layout.columns.with_noun("column", "columns")} of {cursor.layout.card} px"
      </h2>
      <Transport/>
      <Sum layout={cursor.layout}/>
      if work.design.tiers.size > 1 {
        <p id="shown-tier">
          <b class="badge primary">"Showing tier {cursor.tier + 1}"</b>
          " You're editing tier {editing.position + 1}."
        </p>
      }
    </header>
    <Sketch/>
    <Sawtooth/>
    <ul class="key">
      <li style.--swatch="var(--cards)">"Card width, with the number of columns"</li>
      if work.bands.any(band => band.value.has_sidebar) {
        <li style.--swatch="var(--sidebar-ink)">"The same beside the sidebar"</li>
      }
      if not work.half_empty_rows.is_empty() {
        <li style.--swatch="var(--hatching)">"Half-empty last row"</li>
      }
      <li class="hint">"Drag the window or the chart"</li>
    </ul>
  </section>
}

view Transport() {
  <div class="transport">
    <label>
      <span class="wide-only">"Screen"</span>
      <span class="input">
        <input
          inputmode="numeric"
          aria-label="Screen width"
          value={cursor.screen}
          on.focus={cursor.set_sweeping(false)}
          on.change={cursor.go_to(value)}
        />
        <span>"px"</span>
      </span>
    </label>
    <button
      class="icon"
      aria-label="Previous breakpoint"
      data-tip="Previous breakpoint"
      disabled={cursor.previous_breakpoint is none}
      on.click={cursor.go_back()}
    >
      <Icon name={icons.chevron_left}/>
    </button>
    <button
      class="icon"
      aria-label="Next breakpoint"
      data-tip="Next breakpoint"
      disabled={cursor.next_breakpoint is none}
      on.click={cursor.go_on()}
    >
      <Icon name={icons.chevron_right}/>
    </button>
    <button class="sweep" on.click={cursor.set_sweeping(not cursor.is_sweeping)}>
      if cursor.is_sweeping {
        <Icon name={icons.pause}/>"Pause"
      } else {
        <Icon name={icons.play}/>"Sweep"
      }
    </button>
  </div>
}
