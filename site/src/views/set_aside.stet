// The projects that links have pushed aside, with the way back to each.
import ../rules/project { Project }
import ../state/sharing
import ../state/store
import ./words { span_text }

pub view SetAside() {
  if store.set_aside.is_empty() { return }

  <ul class="set-aside" aria-label="Projects set aside">
    for i, project in store.set_aside key i {
      <li class="alert primary">
        <span><b>"Your project was set aside."</b>" {describe(project)}"</span>
        <button class="small" on.click={sharing.bring_back(project)}>"Bring it back"</button>
        <button class="small ghost" on.click={sharing.forget(project)}>"Forget it"</button>
      </li>
    }
  </ul>
}

fn describe(project: Project) -> Text {
  design = project.design
  cards = span_text(design.tiers[0].min_card, design.tiers[0].max_card)
  screens = project.screens.size.with_noun("screen", "screens")
  "It has cards of {cards} px, a gap of {design.tiers[0].gap} px and {screens}."
}
