// The code to hand to a developer.
import extra/code_view
import widgets/tabs
import ../rules/conflicts { explain }
import ../rules/coverage { is_sidebar_left_out, widened }
import ../rules/snippets { markup, style_sheet }
import ../state/form
import ../state/work
import ./fallback { FallbackNotice }
import ./words { span_text }

table Language | label: Str {
  css          | "CSS"
  html         | "HTML"
}

pub view Handoff() {
  var language = Language.css

  // The tabindex keeps the focus here when the warning's button goes.
  <section class="panel" id="code" tabindex="-1">
    <header>
      <hgroup>
        <h2>"Take the code"</h2>
        <p>
          "It's for screens of {work.design.narrowest} to {work.design.widest} px. On those it lays the cards out to the same pixel, in a body with no margin. If you force a scroll bar, do it on body, since one on html makes the cards narrower."
        </p>
      </hgroup>
      <tabs.Tabs
        id="language"
        aria-label="Language"
        items={Language.all}
        selected={@language}
        on.select={@language = value}
      >
        view label(choice) { {choice.label} }
      </tabs.Tabs>
    </header>
    <FallbackNotice/>
    <LeftOutWarning/>
    if is_sidebar_left_out(work.design) {
      <p class="alert" id="no-sidebar">
        "The code has no sidebar, since that appears at {work.design.sidebar_from} px, and the range ends at {work.design.widest} px."
      </p>
    }
    <tabs.Panel id="language">
      match @language {
        :css => <code_view.Code
          text={style_sheet(work.survey)}
          title="shop.css"
          line_numbers={false}
        />
        :html => <code_view.Code
          text={markup(work.survey, work.images, work.densities)}
          title="shop.html"
          line_numbers={false}
        />
      }
    </tabs.Panel>
  </section>
}

view LeftOutWarning() {
  outside = work.outside else return
  wider = widened(work.design, work.screens)

  <div class="alert warning" id="left-out">
    <p>
      <b>
        "The code leaves out {outside.screens.with_noun("screen", "screens")} that you expect, with {outside.visits.with_commas()} of {outside.all_visits.with_noun("visit", "visits")}."
      </b>
      " Outside its range it keeps the nearest columns and sidebar, which can make the cards unusable."
    </p>
    if wider.conflict() is some(conflict) {
      <p>"The range can't be widened to hold every screen. {explain(conflict, wider)}"</p>
    } else {
      <button class="small" on.click={form.widen_range()}>
        "Widen the range to {span_text(wider.narrowest, wider.widest)} px"
      </button>
    }
  </div>
}
