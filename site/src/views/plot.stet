// A chart over the screen widths, with the cursor that every such chart shares.
import ../state/cursor
import ../state/work
import ./axis { Axis, screen_axis }

pub live across = screen_axis(work.design)

// Here the cursor's value is printed to the right of its dot, and elsewhere to the left.
pub live is_near_start = @across.percent(cursor.screen) < 15.0

// `marks` are SVG shapes in the data's own units, with y upward. They're stretched to fill the
// chart, which would distort text, so `labels` is HTML that's laid over them. The cursor's dot is
// at the height `reading`.
pub view Plot(label: Str, up: Axis, reading: Int, marks: view(), labels: view()) {
  <div class="plot">
    <Scrubber
      role="slider"
      tabindex="0"
      aria-label={label}
      aria-valuemin={work.design.narrowest}
      aria-valuemax={work.design.widest}
      aria-valuenow={cursor.screen}
      aria-valuetext="{reading} px on a screen of {cursor.screen} px"
      on.keydown={step(event)}
      on.follow={cursor.go_to(@across.value_at(value.x / value.width))}
    >
      for tick in up.ticks(6) {
        <span class="level" style.bottom="{up.percent(tick)}%"><span>"{tick}"</span></span>
      }
      for tick in @across.ticks(6) {
        <span
          class="tick"
          class.covered={(@across.percent(tick) - @across.percent(cursor.screen)).abs() < 5.0}
          style.left="{@across.percent(tick)}%"
        >
          "{tick}"
        </span>
      }
      <svg
        viewBox="{@across.low} {-up.high} {@across.size()} {up.size()}"
        preserveAspectRatio="none"
      >
        <g transform="scale(1 -1)">marks()</g>
      </svg>
      labels()
      <div class="cursor" style.left="{@across.percent(cursor.screen)}%">
        <span class="dot" class.near-start={@is_near_start} style.bottom="{up.percent(reading)}%">
          <b>"{reading} px"</b>
        </span>
        <span class="handle">"{cursor.screen}"</span>
      </div>
    </Scrubber>
  </div>
}

// A label that's as wide as some of the screen axis.
pub view Stretch(from: Int, to: Int, children: view(), ...span) {
  live left = @across.percent(from)

  <span style.left="{@left}%" style.width="{@across.percent(to) - @left}%" ...>children()</span>
}

// A box in which a press or a drag moves the cursor. `on.grab` comes as the press begins, and
// `on.follow` has to put the cursor wherever the pointer now says.
pub view Scrubber(children: view(), on.grab: PointerEvent, on.follow: PointerEvent, ...div) {
  // Where the cursor was when the drag began.
  var dragged_from: Int? = none

  fn follow(pointer: PointerEvent) {
    if @dragged_from is not none { on.follow(pointer) }
  }

  <div
    class="scrubber"
    on.pointerdown={
      if event.button != 0 { return }
      @dragged_from = cursor.screen
      on.grab(event)
      if not event.touch { follow(event) }  // A finger may only be scrolling the page.
    }
    on.pointermove={follow(event)}
    on.pointerup={
      follow(event)
      @dragged_from = none
    }
    on.pointercancel={if @dragged_from.take() is some(screen) { cursor.go_to(screen) }}
    ...
  >
    children()
  </div>
}

fn step(press: KeyEvent) {
  if press.alt or press.ctrl or press.meta { return }

  pixels = if press.shift { 10 } else { 1 }
  match press.key {
    "ArrowLeft" | "ArrowDown" => cursor.go_to(cursor.screen - pixels)
    "ArrowRight" | "ArrowUp" => cursor.go_to(cursor.screen + pixels)
    "PageDown" => cursor.go_back()
    "PageUp" => cursor.go_on()
    "Home" => cursor.go_to(work.design.narrowest)
    "End" => cursor.go_to(work.design.widest)
    else => return
  }

  press.prevent_default()
}
