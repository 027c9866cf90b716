// The design that's being worked on, and what follows from it.
import ../rules/design { Design, Measures }
import ../rules/survey { Survey }

pub var design: Design = Measures {}

pub live survey = Survey(@design)
pub live bands = @survey.bands()

pub fn set_design(next: Design) { @design = next }
