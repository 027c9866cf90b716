// Sets the chosen widths beside those that someone already uses, which can take their place.
import ../rules/chooser { ImageWidth, widest_image }
import ../rules/lineup { missing_width }
import ../rules/reading { read_image_widths }
import ../rules/screens { density_text }
import ../rules/tally { Tally, share, tally_of }
import ../state/store
import ../state/work
import ./fallback { FallbackNotice }
import ./words { percent_text }

pub view Comparison() {
  live typed = store.current.own_widths

  <div class="comparison">
    <label>
      "Compare with the widths you use now"
      <input
        autocomplete="off"
        value={@typed}
        on.input={store.adjust(project => project.own_widths = copy value)}
        on.blur={store.end_gesture()}
      />
    </label>
    <label class="use">
      <input
        type="checkbox"
        role="switch"
        checked={store.current.uses_own_widths}
        on.change={store.change(project => project.uses_own_widths = checked)}
      />
      "Use my widths"
    </label>
    <p id="comparison" role="status">
      if read_image_widths(@typed) is some(own) {
        {compare(own)}
      } else {
        "Enter whole numbers from 1 to {widest_image}, with commas or spaces between them."
      }
    </p>
  </div>
  <FallbackNotice role="status"/>
}

fn compare(own: [ImageWidth]) -> Text {
  if missing_width(own, work.survey, work.screens) is some(needed) {
    return "Some cards would be blurry. The widest needs {needed} px at {density_text(work.top_density)}×, and none of yours is that wide."
  }

  tally = tally_of(own, work.design, work.screens) else panic("sharp images serve every screen")
  "Yours waste {percent_text(tally.wasted_share())}. {saving_over(tally)}"
}

fn saving_over(own: Tally) -> Text {
  saved = own.sent() - work.chosen_tally.sent()
  difference = percent_text(share(saved.abs(), own.sent()))
  if saved > 0 { return "The chosen widths send {difference} fewer pixels." }
  if saved < 0 {
    return "The chosen widths send {difference} more pixels, since there are fewer of them."
  }

  "The chosen widths do no better."
}
