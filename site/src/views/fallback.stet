// Says why one's own widths aren't being used, though their switch is on.
import ../rules/chooser { widest_image }
import ../rules/lineup { Obstacle, most_own_widths }
import ../rules/screens { density_text }
import ../state/work

pub view FallbackNotice(...p) {
  :fallback(obstacle) = work.source else return

  <p class="alert warning" ...>
    <span>
      <b>"Your widths can't be used."</b>
      " {reason(obstacle)} Until that's mended, the page and the HTML have the chosen widths."
    </span>
  </p>
}

fn reason(obstacle: Obstacle) -> Text {
  match obstacle {
    :empty => "You haven't entered any."
    :unreadable => "They can't be read as whole numbers from 1 to {widest_image}."
    :too_many(count) => "There are {count} different ones, and the most is {most_own_widths}."
    :too_narrow(needed) => "The widest card would be blurry at {density_text(work.top_density)}× without one of {needed} px or more."
  }
}
