// One of the design's numbers, with its slider.
import ../rules/conflicts { in_tier }
import ../rules/settings { Field }
import ../state/form
import ../state/work

pub view NumberField(field: Field) {
  live is_wrong = form.entries.unreadable().has(field)

  setting = field.setting

  <div class="field">
    <label for="field-{setting.name}">{setting.label}</label>
    <span class="input">
      <input
        id="field-{setting.name}"
        inputmode="numeric"
        autocomplete="off"
        aria-invalid={@is_wrong}
        aria-describedby={if @is_wrong { "problem-{setting.name}" }}
        value={form.text_in(field)}
        on.input={form.type_in(field, value)}
        on.blur={form.finish()}
        on.keydown.up.prevent={nudge(field, 1)}
        on.keydown.down.prevent={nudge(field, -1)}
      />
      if setting.unit != "" { <span>{setting.unit}</span> }
    </span>
    // The arrow keys work in the field, so the slider needs no stop of its own for Tab.
    <input
      type="range"
      tabindex="-1"
      aria-label="{setting.label} slider"
      min={setting.low}
      max={setting.usual_high}
      value={field.value_in(form.measures)}
      on.input={form.slide(field, value)}
      on.change={form.finish()}
    />
    if @is_wrong {
      <small id="problem-{setting.name}" class="danger">{advice(field)}</small>
    }
  </div>
}

fn nudge(field: Field, by: Int) {
  form.slide(
    field,
    (field.value_in(form.measures) + by).clamp(field.setting.low, field.setting.high),
  )
}

// What to do about an entry that can't be read.
pub fn advice(field: Field) -> Text {
  place = if field.setting.is_shared { "" } else { in_tier(work.design, field.tier) }
  "Enter a whole number from {field.setting.low} to {field.setting.high}. The page is still using {field.value_in(work.design)}{place}."
}
