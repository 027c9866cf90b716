// The projects that links have pushed aside, with the way back to each.
import ../rules/project { Project }
import ../state/sharing
import ../state/store
import ./presses { is_repeat }
import ./words { span_text }

pub view SetAside() {
  if store.set_aside.is_empty() { return }

  <ul class="set-aside" aria-label="Projects set aside">
    for i, project in store.set_aside key i {
      <li class="alert primary">
        <span><b>"Your project was set aside."</b>" {describe(project)}"</span>
        <button class="small" on.click={if not is_repeat(event) { sharing.bring_back(project) }}>
          "Bring it back"
        </button>
        <button class="small ghost" on.click={if not is_repeat(event) { sharing.forget(project) }}>
          "Forget it"
        </button>
      </li>
    }
  </ul>
}

fn describe(project: Project) -> Text {
  tiers = project.design.tiers
  cards = spread(tiers.flat_map(tier => [Int(tier.min_card), tier.max_card]))
  gaps = spread(tiers.map(tier => Int(tier.gap)))
  screens = project.screens.size.with_noun("screen", "screens")
  if tiers.size == 1 {
    return "It has cards of {cards} px, a gap of {gaps} px and {screens}."
  }

  "It has {tiers.size} tiers, cards of {cards} px, gaps of {gaps} px and {screens}."
}

fn spread(lengths: [Int]) -> Text {
  sorted = lengths.sorted()
  span_text(sorted[0], sorted[sorted.size - 1])
}
