// The fields in which the design is entered.
import ../rules/settings { Setting, explain }
import ../state/form
import ../state/work

pub view Controls(...aside) {
  <aside class="panel" aria-label="Design" ...>
    <fieldset>
      <legend>"Cards"</legend>
      <Field setting={:min_card}/>
      <Field setting={:max_card}/>
      <Field setting={:max_columns}/>
      <Field setting={:products}/>
    </fieldset>
    <fieldset>
      <legend>"Spacing"</legend>
      <Field setting={:gap}/>
      <Field setting={:margin}/>
    </fieldset>
    <fieldset>
      <legend>
        <label>
          "Sidebar"
          <input
            type="checkbox"
            role="switch"
            checked={form.measures.has_sidebar}
            on.change={form.switch_sidebar(checked)}
          />
        </label>
      </legend>
      if form.measures.has_sidebar {
        <Field setting={:sidebar_from}/>
        <Field setting={:sidebar_width}/>
      }
    </fieldset>
    <fieldset>
      <legend>"Screens to check"</legend>
      <Field setting={:narrowest}/>
      <Field setting={:widest}/>
    </fieldset>
    <ConflictNotice/>
  </aside>
}

view Field(setting: Setting) {
  live is_wrong = form.entries.is_unreadable(setting)

  <div class="field">
    <label for="field-{setting.name}">{setting.label}</label>
    <span class="input">
      <input
        id="field-{setting.name}"
        inputmode="numeric"
        autocomplete="off"
        aria-invalid={@is_wrong}
        aria-describedby={if @is_wrong { "problem-{setting.name}" }}
        value={form.text_in(setting)}
        on.input={form.type_in(setting, value)}
        on.blur={form.finish()}
        on.keydown.up.prevent={nudge(setting, 1)}
        on.keydown.down.prevent={nudge(setting, -1)}
      />
      if setting.unit != "" { <span>{setting.unit}</span> }
    </span>
    // The arrow keys work in the field, so the slider needs no stop of its own for Tab.
    <input
      type="range"
      tabindex="-1"
      aria-label="{setting.label} slider"
      min={setting.low}
      max={setting.usual_high}
      value={setting.value_in(form.measures)}
      on.input={form.slide(setting, value)}
      on.change={form.finish()}
    />
    if @is_wrong {
      <small id="problem-{setting.name}" class="danger">
        "Enter a whole number from {setting.low} to {setting.high}. The page is still using {setting.value_in(work.design)}."
      </small>
    }
  </div>
}

fn nudge(setting: Setting, by: Int) {
  form.slide(setting, (setting.value_in(form.measures) + by).clamp(setting.low, setting.high))
}

view ConflictNotice() {
  conflict = form.conflict else return

  <div class="conflict" role="alert">
    <p><b>{explain(conflict, form.measures)}</b>" The page shows the last design that worked."</p>
    <button class="small" on.click={form.discard()}>"Go back to it"</button>
  </div>
}
