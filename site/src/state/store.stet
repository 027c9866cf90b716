// The workspace, which is saved in the browser at each change, and its history for Undo.
import storage
import extra/undo
import ../rules/project { Project }
import ../rules/workspace { Workspace }
import ./form

live slot = storage.slot("project", Workspace {}, on.outside_change: start_afresh())

var history = undo.History<Workspace>.new(max_steps: 200)

// How things stood before the drag or the typing that's going on now.
var gesture_start: Workspace? = none

pub live current = @slot.value.open.value
pub live set_aside = @slot.value.set_aside

live is_in_gesture = @gesture_start is some(start) and start != @slot.value
pub live can_undo = @is_in_gesture or @history.can_undo()
pub live can_redo = not @is_in_gesture and @history.can_redo()

// Makes a change that Undo takes back in one step.
pub fn change_workspace(make_change: pure fn(edit Workspace)) {
  end_gesture()
  @gesture_start = @slot.value
  @slot.change(make_change)
  end_gesture()
}

// The same, for the open project.
pub fn change(make_change: pure fn(edit Project)) {
  change_workspace(workspace => make_change(edit workspace.open.value))
}

// Makes one of a gesture's many changes. Until `end_gesture`, they're all one step.
pub fn adjust(make_change: pure fn(edit Project)) {
  if @gesture_start is none { @gesture_start = @slot.value }
  @slot.change(workspace => make_change(edit workspace.open.value))
}

pub fn end_gesture() {
  start = @gesture_start.take() else return
  if start != @slot.value { @history.record(start) }
}

pub fn step_back() {
  end_gesture()
  var restored = copy @slot.value
  if @history.undo(edit restored) { @slot.set(restored) }
}

pub fn step_forward() {
  end_gesture()
  var restored = copy @slot.value
  if @history.redo(edit restored) { @slot.set(restored) }
}

// Another tab has changed the workspace. This one's history and its unfinished entries are about
// the old one, and would erase or hide what was just done.
fn start_afresh() {
  @history.clear()
  @gesture_start = none
  form.discard()
}
