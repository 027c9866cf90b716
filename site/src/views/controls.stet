// The fields in which the design is entered.
import ../rules/conflicts { explain }
import ../rules/settings { Field }
import ../state/form
import ./number_field { NumberField }
import ./tier_fields { TierFields }

pub view Controls(...aside) {
  <aside class="panel" aria-label="Design" ...>
    <TierFields class="tiers"/>
    <fieldset>
      <legend>"In every tier"</legend>
      <NumberField field={Field(:products)}/>
    </fieldset>
    <fieldset>
      <legend>
        <label>
          "Sidebar"
          <input
            type="checkbox"
            role="switch"
            checked={form.measures.has_sidebar}
            on.change={form.switch_sidebar(checked)}
          />
        </label>
      </legend>
      if form.measures.has_sidebar {
        <NumberField field={Field(:sidebar_from)}/>
        <NumberField field={Field(:sidebar_width)}/>
      }
    </fieldset>
    <fieldset>
      <legend>"Screens to check"</legend>
      <NumberField field={Field(:narrowest)}/>
      <NumberField field={Field(:widest)}/>
    </fieldset>
    <ConflictNotice/>
  </aside>
}

view ConflictNotice() {
  conflict = form.conflict else return

  <div class="conflict" role="alert">
    <p><b>{explain(conflict, form.measures)}</b>" The page shows the last design that worked."</p>
    <button class="small" on.click={form.discard()}>"Go back to it"</button>
  </div>
}
