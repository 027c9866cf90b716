// Card width against screen width. Each band is a tooth.
import ../rules/survey { Band }
import ../rules/tiers { widths_in_use }
import ../state/cursor
import ../state/work
import ./axis { Axis, around }
import ./plot { Plot, Stretch }
import ./traces

live up = card_axis()

// The axis holds every card, and the limits of the tiers in use. A limit that's far above the cards
// is left off, since it would flatten the teeth.
fn card_axis() -> Axis {
  widest = work.survey.with_widest_card().card
  limits = work.bands.flat_map(band => [Int(band.value.tier.min_card), band.value.tier.max_card])
  heights = work.survey.layouts.map(it => it.card) + limits.filter(limit => 4 * limit <= 5 * widest)
  around(heights.min() else 0, heights.max() else 0)
}

pub view Sawtooth() {
  <Plot label="Card width by screen width" up={@up} reading={cursor.layout.card}>
    view marks() {
      for band in work.bands key band.from { <Tooth band={band}/> }
    }
    view labels() {
      for rows in work.half_empty_rows key rows.from {
        <Stretch from={rows.from} to={rows.to} class="half-empty-mark"></Stretch>
      }
      for position in 0..work.design.tiers.size { <TierMarks position={position}/> }
      for band in work.bands key band.from { <ColumnCount band={band}/> }
    }
  </Plot>
}

view Tooth(band: Band) {
  live edge = traces.slope(work.survey, band, layout => layout.card)

  <g
    class="tooth"
    class.with-sidebar={band.value.has_sidebar}
    class.current={band.has(cursor.screen)}
  >
    <polygon points="{band.from},{@up.low} {@edge} {band.to},{@up.low}"/>
    <polyline points={@edge}/>
  </g>
}

view TierMarks(position: Int) {
  tier = work.design.tiers[position]
  (_, to) = widths_in_use(work.design, position) else return
  from = max(Int(tier.start), plot.across.low)

  if work.design.tiers.size > 1 {
    <Stretch
      from={from}
      to={to}
      class="tier-mark"
      class.starts={from == tier.start}
      class.current={position == cursor.tier}
    >
      <b><span class="word">"Tier "</span>"{position + 1}"</b>
    </Stretch>
  }
  <Limit name="max" card={tier.max_card} from={from} to={to}/>
  <Limit name="min" card={tier.min_card} from={from} to={to}/>
}

// A limit that's over the top of the chart is named there, with no line. The style sheet is told
// where the cursor's dot is, and hides the name if the card's width would print over it.
view Limit(name: Literal, card: Int, from: Int, to: Int) {
  live is_over = card > @up.high
  live height = @up.percent(min(card, @up.high))

  <Stretch from={from} to={to} class="limit {name}" class.over={@is_over} style.bottom="{@height}%">
    <small
      class.near-start={plot.is_near_start}
      style.--digits={"{card}".size}
      style.--dot-digits={"{cursor.layout.card}".size}
      style.--dot-along={F64(cursor.screen - from) / F64(max(to - from, 1))}
      style.--dot-above={(@up.percent(cursor.layout.card) - @height) / 100.0}
    >
      <span class="word">"{name} "</span>"{card}"
      if @is_over { " ↑" }
    </small>
  </Stretch>
}

view ColumnCount(band: Band) {
  <Stretch from={band.from} to={band.to} class="count">
    <span class.two-digits={band.value.columns >= 10}>"{band.value.columns}"</span>
  </Stretch>
}
