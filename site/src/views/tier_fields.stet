// The tiers, and the fields of the one that's being edited.
import ../rules/settings { Field, Setting }
import ../rules/tiers { last_width, widths_in_use }
import ../state/cursor
import ../state/editing
import ../state/form
import ../state/work
import ./number_field { NumberField, advice }
import ./presses { is_repeat }
import ./words { span_text }

const in_order: List<Setting> = [:start, :min_card, :max_card, :max_columns, :gap, :margin]

pub view TierFields(...div) {
  // The tabindex keeps the focus here when Remove goes.
  <div class="tier-fields" tabindex="-1" ...>
    <div class="segmented" role="group" aria-label="Tier to edit">
      for position in 0..work.design.tiers.size { <TierButton position={position}/> }
    </div>
    <div class="changes">
      <button class="small" aria-describedby="new-start" on.click={editing.add_tier()}>
        "Add a tier"
      </button>
      <small id="new-start" class="muted">"at {cursor.screen} px"</small>
      if editing.position > 0 {
        <button
          class="small ghost"
          aria-label="Remove tier {editing.position + 1}"
          on.click={if not is_repeat(event) { editing.remove_tier(editing.position) }}
        >
          "Remove"
        </button>
      }
    </div>
    for field in form.entries.unreadable() key field {
      if field.setting.is_shared or field.tier == editing.position { continue }
      <small class="danger elsewhere">"{field.setting.label}: {advice(field)}"</small>
    }
    <Fields position={editing.position} key={editing.position}/>
  </div>
}

view TierButton(position: Int) {
  <button
    class="tier"
    aria-pressed={position == editing.position}
    on.click={editing.choose(position)}
  >
    "Tier {position + 1} "
    <small>
      if widths_in_use(work.design, position) is none {
        "unused"
      } else {
        "from {work.design.tiers[position].start}"
      }
    </small>
  </button>
}

view Fields(position: Int) {
  widths = span_text(work.design.tiers[position].start, last_width(work.design, position))

  <hgroup id="editing">
    <h3>"Editing tier {position + 1}, {widths} px"</h3>
    if work.design.tiers.size > 1 {
      <p>
        if widths_in_use(work.design, position) is none { "It's unused. " }
        "The sketch shows tier {cursor.tier + 1}."
      </p>
    }
  </hgroup>
  <div class="fields">
    for setting in in_order {
      field = Field(setting, tier: position)
      if field.is_in(work.design) { <NumberField field={field}/> }
    }
  </div>
}
