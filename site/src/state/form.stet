// The design's fields. The page goes on showing the last design that worked while they're wrong.
import ../rules/coverage { widened }
import ../rules/design { Design }
import ../rules/entries { Entries, Reshaping }
import ../rules/settings { Field }
import ./store
import ./work

// The field that's being typed in, and how things stood before its first key.
data Typing { field: Field, text: Text, entries: Entries, design: Design }

pub var entries = Entries()
var typing: Typing? = none

pub live measures = @entries.applied_to(work.design)
pub live conflict = @measures.conflict()

pub fn text_in(field: Field) -> Text {
  if @typing is some(typing) and typing.field == field { return typing.text }
  @entries.text(field, work.design)
}

// Each key starts again from before the first. Otherwise, a refused "1000" would leave the design
// with the "100" that was typed on the way there.
pub fn type_in(field: Field, text: Str) {
  start = if @typing is some(typing) and typing.field == field {
    copy typing
  } else {
    Typing { field, text: "", entries: @entries, design: work.design }
  }

  @entries = start.entries
  @entries.enter(field, text)
  settle(start.design)
  @typing = Typing { ..start, text }
}

// A slider or an arrow key calls this for each value that it passes through.
pub fn slide(field: Field, value: Int) {
  @entries.enter(field, "{value}")
  settle(work.design)
}

// A field has been left, or a slider let go.
pub fn finish() {
  @typing = none
  store.end_gesture()
}

// However many fields there are, it's one step for Undo.
pub fn set(values: [(Field, Int)]) {
  finish()
  for (field, value) in values { slide(field, value) }
  finish()
}

pub fn switch_sidebar(is_on: Bool) {
  finish()
  @entries.switch_sidebar(is_on)
  settle(work.design)
  finish()
}

pub fn widen_range() {
  wider = Design.of(widened(work.design, work.screens)) else return
  reshape(:range_set, wider)
}

// `next` is the design with this change. It goes past the fields, so that an entry that's waiting
// neither holds it up nor comes along.
pub fn reshape(change: Reshaping, next: Design) {
  finish()
  @entries.follow(change, next)
  store.change(project => project.design = next)
}

pub fn discard() { (@entries, @typing) = (Entries(), none) }

fn settle(before: Design) {
  @typing = none
  next = @entries.settle(before) else before
  store.adjust(project => project.design = next)
}
