// The design and the audience that are being worked on, and what follows from them.
import ../rules/audiences { Audience }
import ../rules/design { Design, Measures }
import ../rules/plan { Budget, best_plans, counted, sharpest }
import ../rules/screens { Screen }
import ../rules/survey { Survey }
import ../rules/tally { tally_of }
import ../rules/warnings { warnings_for }

pub var design: Design = Measures {}
pub var screens: List<Screen> = Audience.mixed.screens()
pub var budget: Budget = 4

pub live survey = Survey(@design)
pub live bands = @survey.bands()
pub live warnings = warnings_for(@survey)
pub live half_empty_rows = @warnings.filter(warning => warning.value is :half_empty(_, _))

pub live counted_screens = counted(@design, @screens)
pub live visits = @counted_screens.sum(screen => Int(screen.visits))
pub live top_density = sharpest(@design, @screens)

// These have an item for each budget, beginning with a budget of one image.
pub live plans = best_plans(@survey, @screens)

pub live tallies =
  @plans.map(images => tally_of(images, @design, @screens) else panic("a plan serves every screen"))

pub live images = @plans[@budget - 1]
pub live tally = @tallies[@budget - 1]

pub fn set_design(next: Design) { @design = next }

pub fn set_budget(next: Budget) { @budget = next }
