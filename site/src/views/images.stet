// The image widths, and what each further chosen one would save.
import icons { Icon }
import ../rules/chooser { ImageWidth }
import ../rules/plan { Budget, most_images }
import ../rules/screens { density_text }
import ../rules/tally { share, visits_to }
import ../state/store
import ../state/work
import ./comparison { Comparison }
import ./image_chart { ImageChart }
import ./words { percent_text, widths_text }

pub view Images() {
  <section class="panel" id="images">
    <header>
      <hgroup>
        <h2>{headline()}</h2>
        <p>{verdict()}</p>
      </hgroup>
    </header>
    <div class="halves">
      <Budgets/>
      <Sizes/>
    </div>
    <ImageChart/>
    <Comparison/>
  </section>
}

fn headline() -> Text {
  widths = widths_text(work.images)
  if work.source is :own { "Your images are {widths} px" } else { "Export images at {widths} px" }
}

fn verdict() -> Text {
  if work.visits == 0 {
    return "No visits are expected inside the range, so there's no waste to cut."
  }

  wasted = percent_text(work.tally.wasted_share())
  if work.source is :own {
    return "{wasted} of the pixels sent are wasted with your widths."
  }

  if work.images.size < work.budget {
    return "These waste {wasted} of the pixels sent, so there's no need for {work.budget}."
  }

  "{wasted} of the pixels sent are wasted, the least possible with {work.budget.with_noun("width", "widths")} and no blurry card."
}

view Budgets() {
  <div class="half">
    <h3 id="budgets-title">"How many widths will you export?"</h3>
    <div class="budgets" role="group" aria-labelledby="budgets-title">
      for budget in 1..=most_images { <BudgetBar budget={budget}/> }
    </div>
    <small class="muted" id="budgets-hint">
      "Each bar is the least waste with that many."
      if work.source is :own {
        " The bars are for the chosen widths, and don't limit yours."
      }
    </small>
  </div>
}

view BudgetBar(budget: Budget) {
  live wasted = work.tallies[budget - 1].wasted_share()

  <button
    class="plain budget"
    aria-label="{budget.with_noun("width", "widths")}, {percent_text(@wasted)} wasted"
    aria-pressed={budget == work.budget}
    on.click={store.change(project => project.budget = budget)}
  >
    <small>{percent_text(@wasted)}</small>
    <span class="bar" style.--wasted={@wasted}></span>
    <b>"{budget}"</b>
  </button>
}

view Sizes() {
  live widest = work.survey.with_widest_card()

  <div class="half">
    <h3>"The images, and the visits that get each"</h3>
    <ol
      class="sizes"
      class.many={work.source is :own and work.images.size > 6}
      style.--count={work.images.size}
      style.--largest={work.images.max() else 1}
      style.--total={work.images.sum(image => Int(image))}
    >
      for i, image in work.images key i { <Sample image={image}/> }
    </ol>
    <small class="muted" id="ceiling">
      "The largest keeps the widest card sharp. That's {@widest.card} px, on a screen of {@widest.screen} px, at up to {density_text(work.top_density)}×."
    </small>
  </div>
}

view Sample(image: ImageWidth) {
  live visits = visits_to(image, work.images, work.design, work.screens)

  <li style.--image={image}>
    <span class="picture"><Icon name={icons.armchair}/></span>
    <b>"{image}"</b>
    <small>{percent_text(share(@visits, work.visits))}</small>
  </li>
}
