// The code to hand to a developer.
import extra/code_view
import widgets/tabs
import ../rules/snippets { markup, style_sheet }
import ../state/work

table Language | label: Str {
  css          | "CSS"
  html         | "HTML"
}

pub view Handoff() {
  var language = Language.css

  <section class="panel" id="code">
    <header>
      <hgroup>
        <h2>"Take the code"</h2>
        <p>
          "It's for screens of {work.design.narrowest} to {work.design.widest} px. On those it lays the cards out to the same pixel, in a body with no margin. If you force a scroll bar, do it on body, since one on html makes the cards narrower."
        </p>
      </hgroup>
      <tabs.Tabs
        id="language"
        aria-label="Language"
        items={Language.all}
        selected={@language}
        on.select={@language = value}
      >
        view label(choice) { {choice.label} }
      </tabs.Tabs>
    </header>
    <tabs.Panel id="language">
      match @language {
        :css => <code_view.Code
          text={style_sheet(work.survey)}
          title="shop.css"
          line_numbers={false}
        />
        :html => <code_view.Code
          text={markup(work.survey, work.images, work.densities)}
          title="shop.html"
          line_numbers={false}
        />
      }
    </tabs.Panel>
  </section>
}
