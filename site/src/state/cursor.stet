// The screen width that the sketch shows and the charts point at.
import ./work

const sweep_ms = 14_000.0

var wanted = 1600
pub var is_sweeping = false

// If the range shrinks past the wanted width, the cursor waits at its edge.
pub live screen = @wanted.clamp(work.design.narrowest, work.design.widest)
pub live layout = work.survey.at(@screen)
pub live tier = work.design.position_at(@screen)

pub live previous_breakpoint = work.bands.last_where(band => band.from < @screen)?.from
pub live next_breakpoint = work.bands.first_where(band => band.from > @screen)?.from

pub fn go_to(width: Int) {
  @is_sweeping = false
  @wanted = width.clamp(work.design.narrowest, work.design.widest)
}

// This is for a control further down the page, from which the sketch may be out of sight.
pub fn show(width: Int) {
  go_to(width)
  Window.scroll_into_view("sketch")
}

pub fn go_back() { go_to(@previous_breakpoint else work.design.narrowest) }

pub fn go_on() { go_to(@next_breakpoint else work.design.widest) }

pub fn set_sweeping(is_on: Bool) { @is_sweeping = is_on }

// Widens the screen steadily, and starts again from the narrowest when it gets to the end.
task sweep {
  run while @is_sweeping

  var exact = F64(@screen)
  var last_frame = await Window.next_frame()
  loop {
    now = await Window.next_frame()
    (narrowest, widest) = (work.design.narrowest, work.design.widest)

    // A hidden tab gets no frames, so the gap is limited.
    exact += F64(widest - narrowest) * min(now - last_frame, 100.0) / sweep_ms
    if not F64(narrowest) <= exact <= F64(widest + 1) { exact = F64(narrowest) }
    last_frame = now
    @wanted = exact.floor().to_int_clamped(narrowest, widest)
  }
}
