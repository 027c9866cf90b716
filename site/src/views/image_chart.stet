// The image that a card gets, over the one that it needs, at every width and one density.
import ../rules/layout { Layout }
import ../rules/plan { image_for }
import ../rules/screens { Density, density_text, need }
import ../rules/survey { Band }
import ../state/cursor
import ../state/work
import ./axis { around }
import ./plot { Plot }
import ./traces

var chosen: Density? = none

live density = if @chosen is some(chosen) and work.densities.has(chosen) {
  chosen
} else {
  work.top_density
}

live up = around(
  work.survey.layouts.map(layout => need_in(layout)).min() else 0,
  image_in(work.survey.with_widest_card()),
)

fn need_in(layout: Layout) -> Int { need(layout.card, @density) }

fn image_in(layout: Layout) -> Int {
  image_for(work.images, need_in(layout)) else panic("a plan serves every width")
}

pub view ImageChart() {
  <div class="image-chart">
    <div class="heading">
      <h3 id="image-readout">
        "At {cursor.screen} px and {density_text(@density)}×, a card needs {need_in(cursor.layout)} px and gets {image_in(cursor.layout)}"
      </h3>
      <div class="segmented" role="group" aria-label="Density to chart">
        for choice in work.densities {
          <button class="small" aria-pressed={choice == @density} on.click={@chosen = choice}>
            "{density_text(choice)}×"
          </button>
        }
      </div>
    </div>
    <Plot label="Image width by screen width" up={@up} reading={image_in(cursor.layout)}>
      view marks() {
        for band in work.bands key band.from { <BandImages band={band}/> }
      }
      view labels() { <ExpectedScreens/> }
    </Plot>
    <ul class="key">
      <li style.--swatch="var(--images)">"Image it gets"</li>
      <li style.--swatch="var(--cards)">"Image it needs"</li>
      <li style.--swatch="color-mix(in srgb, var(--images) 20%, transparent)">"Waste"</li>
      <li style.--swatch="var(--foreground)">"Expected screens of this density"</li>
    </ul>
  </div>
}

view BandImages(band: Band) {
  live needs = traces.slope(work.survey, band, layout => need_in(layout))
  live stairs = traces.staircase(work.survey, band, layout => image_in(layout))

  <g>
    <polygon class="waste" points="{@needs} {@stairs.reversed().join(" ")}"/>
    <polyline class="needs" points={@needs}/>
    <polyline class="gets" points={@stairs.join(" ")}/>
  </g>
}

view ExpectedScreens() {
  for i, screen in work.counted_screens if screen.density == @density key i {
    <span
      class="expected"
      style.left="{plot.across.percent(screen.width)}%"
      style.bottom="{@up.percent(plan.need_on(work.design, screen))}%"
    ></span>
  }
}
