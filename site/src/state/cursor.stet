// The screen width that the sketch shows and the charts point at.
import ./work

var wanted = 1600

// If the range shrinks past the wanted width, the cursor waits at its edge.
pub live screen = @wanted.clamp(work.design.narrowest, work.design.widest)
pub live layout = work.survey.at(@screen)

pub live previous_breakpoint = work.bands.last_where(band => band.from < @screen)?.from
pub live next_breakpoint = work.bands.first_where(band => band.from > @screen)?.from

pub fn go_to(width: Int) {
  @wanted = width.clamp(work.design.narrowest, work.design.widest)
}

// This is for a control further down the page, from which the sketch may be out of sight.
pub fn show(width: Int) {
  go_to(width)
  Window.scroll_into_view("sketch")
}

pub fn go_back() { go_to(@previous_breakpoint else work.design.narrowest) }

pub fn go_on() { go_to(@next_breakpoint else work.design.widest) }
