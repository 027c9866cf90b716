// The design and the audience that are being worked on, and what follows from them.
import ../rules/coverage { left_out }
import ../rules/lineup { lineup_for }
import ../rules/plan { best_plans, counted, expected_densities, sharpest }
import ../rules/survey { Survey }
import ../rules/tally { tally_of }
import ../rules/warnings { warnings_for }
import ./store

pub live design = store.current.design
pub live screens = store.current.screens
pub live budget = store.current.budget

pub live survey = Survey(@design)
pub live bands = @survey.bands()
pub live warnings = warnings_for(@survey)
pub live half_empty_rows = @warnings.filter(warning => warning.value is :half_empty(_, _))

pub live counted_screens = counted(@design, @screens)
pub live outside = left_out(@design, @screens)
pub live visits = @counted_screens.sum(screen => Int(screen.visits))
pub live top_density = sharpest(@design, @screens)
pub live densities = expected_densities(@design, @screens)

// These have an item for each budget, beginning with a budget of one image.
pub live plans = best_plans(@survey, @screens)

pub live tallies =
  @plans.map(images => tally_of(images, @design, @screens) else panic("a plan serves every screen"))

pub live chosen_tally = @tallies[@budget - 1]

// The images that the page names and exports, which may be one's own.
live lineup = lineup_for(store.current.wanted_widths(), @plans[@budget - 1], @survey, @screens)
pub live images = @lineup.images
pub live source = @lineup.source
pub live tally = tally_of(@images, @design, @screens) else panic("a lineup serves every screen")
