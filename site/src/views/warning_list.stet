// The design's warnings, each of which takes the cursor to where it begins.
import icons { Icon }
import ../rules/rows { tidier_counts, tidier_limit }
import ../rules/warnings { Problem, Warning }
import ../state/cursor
import ../state/form
import ../state/work
import ./words { span_text }

pub view WarningList() {
  <section class="panel" id="warnings">
    <header>
      <hgroup>
        <h2>"Worth a look"</h2>
        <p>
          "All {work.survey.layouts.size.with_commas()} widths from {work.design.narrowest} to {work.design.widest} px were checked."
        </p>
      </hgroup>
    </header>
    if work.warnings.is_empty() {
      <p class="all-clear"><Icon name={icons.circle_check}/>"Nothing to warn of at any width."</p>
    } else {
      <ul>
        for i, warning in work.warnings key i { <li><WarningButton warning={warning}/></li> }
      </ul>
    }
    if not work.half_empty_rows.is_empty() { <Remedies/> }
  </section>
}

view WarningButton(warning: Warning) {
  <button
    class="plain warning-row"
    class.serious={warning.value is (:half_empty(_, _) | :squeezed(_))}
    class.current={warning.has(cursor.screen)}
    on.click={cursor.show(warning.from)}
  >
    <Icon
      name={match warning.value {
        :squeezed(_) => icons.shrink
        :half_empty(_, _) => icons.square_dashed
        :lost_columns(_, _) => icons.panel_left
        :capped(_) => icons.move_horizontal
      }}
    />
    <b>{title(warning.value)}</b>
    <span class="widths">"{span_text(warning.from, warning.to)} px"</span>
    <small>{detail(warning.value)}</small>
  </button>
}

fn title(problem: Problem) -> Text {
  match problem {
    :squeezed(_) => "Cards under the minimum"
    :half_empty(_, _) => "Half-empty last row"
    :lost_columns(before, after) => if before - after == 1 {
      "The sidebar takes a column"
    } else {
      "The sidebar takes {before - after} columns"
    }
    :capped(_) => "Cards at the maximum"
  }
}

fn detail(problem: Problem) -> Text {
  match problem {
    :squeezed(card) => "Even one card doesn't fit, so it shrinks as far as {card} px."
    :half_empty(cards, columns) => "The last row has {cards} of its {columns} cards."
    :lost_columns(before, after) =>
      "The grid drops from {before} columns to {after} as the sidebar appears."
    :capped(margin) => "The margins take up the slack, and reach {margin} px."
  }
}

view Remedies() {
  live counts = tidier_counts(work.survey)
  live limit = tidier_limit(work.survey)

  <p class="remedies">
    <span>"No last row is half empty with any one of these:"</span>
    for count in @counts {
      <button class="small" on.click={form.set(:products, count)}>
        {count.with_noun("product", "products")}
      </button>
    }
    <button class="small" on.click={form.set(:max_columns, @limit)}>
      "At most {@limit.with_noun("column", "columns")}"
    </button>
  </p>
}
