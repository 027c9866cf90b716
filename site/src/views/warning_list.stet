// The design's warnings, each of which takes the cursor to where it begins.
import icons { Icon }
import ../rules/conflicts { in_tier }
import ../rules/rows { tidier_counts, tidier_limit }
import ../rules/settings { Field }
import ../rules/warnings { Cause, Warning }
import ../state/cursor
import ../state/form
import ../state/work
import ./words { span_text }

pub view WarningList() {
  <section class="panel" id="warnings">
    <header>
      <hgroup>
        <h2>"Worth a look"</h2>
        <p>
          "All {work.survey.layouts.size.with_commas()} widths from {work.design.narrowest} to {work.design.widest} px were checked."
        </p>
      </hgroup>
    </header>
    if work.warnings.is_empty() {
      <p class="all-clear"><Icon name={icons.circle_check}/>"Nothing to warn of at any width."</p>
    } else {
      <ul>
        for i, warning in work.warnings key i { <li><WarningButton warning={warning}/></li> }
      </ul>
    }
    if not work.half_empty_rows.is_empty() { <Remedies/> }
  </section>
}

view WarningButton(warning: Warning) {
  <button
    class="plain warning-row"
    class.serious={warning.value is (:half_empty(_, _) | :squeezed(_))}
    class.current={warning.has(cursor.screen)}
    on.click={cursor.show(warning.from)}
  >
    <Icon
      name={match warning.value {
        :squeezed(_) => icons.shrink
        :half_empty(_, _) => icons.square_dashed
        :lost_columns(_, _, :tier) => icons.layers
        :lost_columns(_, _, _) => icons.panel_left
        :capped(_) => icons.move_horizontal
      }}
    />
    <b>{title(warning)}</b>
    <span class="widths">"{span_text(warning.from, warning.to)} px"</span>
    <small>{detail(warning)}</small>
  </button>
}

fn title(warning: Warning) -> Text {
  match warning.value {
    :squeezed(_) => "Cards under the minimum"
    :half_empty(_, _) => "Half-empty last row"
    :lost_columns(before, after, cause) => {
      columns = if before - after == 1 { "a column" } else { "{before - after} columns" }
      "{who_takes(cause, tier_number(warning))} {columns}"
    }
    :capped(_) => "Cards at the maximum"
  }
}

fn detail(warning: Warning) -> Text {
  match warning.value {
    :squeezed(card) => "Even one card doesn't fit, so it shrinks as far as {card} px."
    :half_empty(cards, columns) => "The last row has {cards} of its {columns} cards."
    :lost_columns(before, after, cause) => "The grid drops from {before} columns to {after} as {what_happens(cause, tier_number(warning))}."
    :capped(margin) => "The margins take up the slack, and reach {margin} px."
  }
}

fn tier_number(warning: Warning) -> Int { work.design.position_at(warning.from) + 1 }

fn who_takes(cause: Cause, tier: Int) -> Text {
  match cause {
    :tier => "Tier {tier} takes"
    :sidebar => "The sidebar takes"
    :both => "Tier {tier} and the sidebar take"
  }
}

fn what_happens(cause: Cause, tier: Int) -> Text {
  match cause {
    :tier => "tier {tier} starts"
    :sidebar => "the sidebar appears"
    :both => "tier {tier} starts and the sidebar appears"
  }
}

view Remedies() {
  live counts = tidier_counts(work.survey)
  live limits = lowered_limits()

  <p class="remedies">
    <span>"No last row is half empty with any one of these:"</span>
    for count in @counts {
      <button class="small" on.click={form.set([(Field(:products), count)])}>
        {count.with_noun("product", "products")}
      </button>
    }
    <button class="small" on.click={form.set(@limits)}>{limits_text(@limits)}</button>
  </p>
}

fn lowered_limits() -> List<(Field, Int)> {
  var lowered = List<(Field, Int)>()
  for position, tier in work.design.tiers {
    limit = tidier_limit(work.survey, position)
    if limit < tier.max_columns { lowered.push((Field(:max_columns, tier: position), limit)) }
  }

  lowered
}

fn limits_text(limits: [(Field, Int)]) -> Text {
  var text = "At most"
  for i, (field, limit) in limits {
    if i > 0 {
      text.add(if i == limits.size - 1 { " and" } else { "," })
    }

    columns = if i == 0 { limit.with_noun("column", "columns") } else { "{limit}" }
    text.add(" {columns}{in_tier(work.design, field.tier)}")
  }

  text
}
