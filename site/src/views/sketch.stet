// The page as it looks on the cursor's screen, scrolled to its last row.
import icons { Icon }
import page
import ../rules/design { narrowest_possible, widest_possible }
import ../rules/layout { Layout }
import ../rules/rows { in_last_row, is_half_empty, row_count }
import ../state/cursor
import ../state/work
import ./plot { Scrubber }

const wares = [
  icons.shirt, icons.lamp, icons.armchair, icons.camera, icons.coffee, icons.guitar, icons.watch,
  icons.sprout, icons.bike, icons.headphones, icons.backpack, icons.glasses, icons.cooking_pot,
]

live widest_card = work.survey.with_widest_card().card

// How the window's edge is being held. `scale` is the drawn size of one of its pixels, and `offset`
// is how far the pointer is to the right of it.
data Hold { scale: F64, offset: F64 }

// A press near the edge takes it where it is, and any other brings it to the pointer. The scale is
// measured, since it isn't always the charts', and is kept, since on a phone it changes with a
// drag.
fn hold_at(press: PointerEvent) -> Hold {
  window = page.rect("#sketch > .window") else panic("the sketch has a window")
  offset = press.x - window.width
  reach = if press.touch { 24.0 } else { 8.0 }
  Hold {
    scale: window.width / F64(cursor.screen),
    offset: if offset.abs() <= reach { offset } else { 0.0 },
  }
}

fn Hold.screen_at(self, x: F64) -> Int {
  ((x - @offset) / @scale).round().to_int_clamped(narrowest_possible, widest_possible)
}

// The style sheet has the scale. Each length here is in the sketched screen's own pixels.
pub view Sketch() {
  var hold: Hold? = none
  live layout = cursor.layout

  <Scrubber
    id="sketch"
    class="desk"
    style.--widest={work.design.widest}
    style.--widest-card={@widest_card}
    on.grab={@hold = hold_at(value)}
    on.follow={if @hold is some(hold) { cursor.go_to(hold.screen_at(value.x)) }}
  >
    <div
      class="window"
      role="img"
      aria-label={describe(@layout, work.design.products)}
      style.--screen={@layout.screen}
      style.--left={@layout.left_margin}
      style.--sidebar={@layout.sidebar}
      style.--first-column={@layout.column_left(0)}
      style.--columns={@layout.columns}
      style.--card={@layout.card}
      style.--gap={@layout.gap}
    >
      <div class="title-bar"><i></i><i></i><i></i></div>
      <div class="viewport">
        if @layout.has_sidebar() { <div class="sidebar"></div> }
        <Cards columns={@layout.columns}/>
      </div>
    </div>
  </Scrubber>
}

view Cards(columns: Int) {
  live products = work.design.products

  <div class="cards" class.half-empty={is_half_empty(@products, columns)}>
    for product in 0..@products {
      <div class="product" style.--hue={product * 47 % 360}>
        <div class="picture"><Icon name={wares[product % wares.size]}/></div>
      </div>
    }
    for _slot in in_last_row(@products, columns)..columns { <div class="hole"></div> }
  </div>
}

fn describe(layout: Layout, products: Int) -> Text {
  rows = row_count(products, layout.columns).with_noun("row", "rows")
  "A sketch of {rows}, with {in_last_row(products, layout.columns)} of {layout.columns} places filled in the last"
}

// The widths across the screen, written out as a sum.
pub view Sum(layout: Layout) {
  <p class="sum">
    <Term amount="{layout.left_margin}" name="margin"/>
    if layout.has_sidebar() {
      " + "
      <Term amount="{layout.sidebar}" name="sidebar" class="of-sidebar"/>
    }
    " + "
    <Term amount="{layout.columns} × {layout.card}" name="card" class="of-cards"/>
    if layout.gap_count() > 0 {
      " + "
      <Term amount="{layout.gap_count()} × {layout.gap}" name="gap"/>
    }
    " + "
    <Term amount="{layout.right_margin}" name="margin"/>
    " = "
    <Term amount="{layout.screen}" name="px" class="total"/>
  </p>
}

view Term(amount: Str, name: Str, ...span) {<span ...><b>{amount}</b>" {name}"</span>}
