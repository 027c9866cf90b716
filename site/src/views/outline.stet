// The page's answers in brief, each of which links to its panel.
import ../state/work
import ./words { percent_text, widths_text }

pub view Outline() {
  <nav aria-label="Results">
    <a href="#warnings">
      <b class.caution={not work.warnings.is_empty()}>"{work.warnings.size}"</b>
      if work.warnings.size == 1 { " warning" } else { " warnings" }
    </a>
    <a href="#breakpoints">
      <b>"{work.bands.size - 1}"</b>
      if work.bands.size == 2 { " breakpoint" } else { " breakpoints" }
    </a>
    <a href="#images">
      if work.source is :own { "Your images at " } else { "Images at " }
      <b class="images">{widths_text(work.images)}</b>
      " waste "
      <b class="images">{percent_text(work.tally.wasted_share())}</b>
    </a>
    <a href="#screens">"Expected screens"</a>
    <a href="#code">"Code"</a>
  </nav>
}
