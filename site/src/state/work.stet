// The design that's being worked on, and what follows from it.
import ../rules/design { Design, Measures }
import ../rules/survey { Survey }
import ../rules/warnings { warnings_for }

pub var design: Design = Measures {}

pub live survey = Survey(@design)
pub live bands = @survey.bands()
pub live warnings = warnings_for(@survey)
pub live half_empty_rows = @warnings.filter(warning => warning.value is :half_empty(_, _))

pub fn set_design(next: Design) { @design = next }
