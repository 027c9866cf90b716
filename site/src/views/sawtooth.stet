// Card width against screen width. Each band is a tooth.
import ../rules/survey { Band }
import ../state/cursor
import ../state/work
import ./axis { Axis, around }
import ./plot { Plot, Stretch }
import ./traces

live cards = work.survey.layouts.map(layout => layout.card)
live up = around(min(@cards.min() else 0, work.design.tiers[0].min_card), @cards.max() else 0)

pub view Sawtooth() {
  <Plot label="Card width by screen width" up={@up} value={cursor.layout.card}>
    view marks() {
      for band in work.bands key band.from { <Tooth band={band}/> }
    }
    view labels() {
      for rows in work.half_empty_rows key rows.from {
        <Stretch from={rows.from} to={rows.to} class="half-empty-mark"></Stretch>
      }
      <Limit name="max" card={work.design.tiers[0].max_card}/>
      <Limit name="min" card={work.design.tiers[0].min_card}/>
      for band in work.bands key band.from { <ColumnCount band={band}/> }
    }
  </Plot>
}

view Tooth(band: Band) {
  live edge = traces.slope(work.survey, band, layout => layout.card)

  <g
    class="tooth"
    class.with-sidebar={band.value.has_sidebar}
    class.current={band.has(cursor.screen)}
  >
    <polygon points="{band.from},{@up.low} {@edge} {band.to},{@up.low}"/>
    <polyline points={@edge}/>
  </g>
}

view Limit(name: Str, card: Int) {
  if @up.has(card) {
    <span class="limit" style.bottom="{@up.percent(card)}%"><span>"{name} {card}"</span></span>
  }
}

view ColumnCount(band: Band) {
  <Stretch from={band.from} to={band.to} class="count">
    <span class.two-digits={band.value.columns >= 10}>"{band.value.columns}"</span>
  </Stretch>
}
