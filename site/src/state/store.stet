// The project, which is saved in the browser at each change, and its history for Undo.
import storage
import extra/undo
import ../rules/project { Project }

live slot = storage.slot("project", Project {}, on.outside_change: forget_history())

var history = undo.History<Project>.new(max_steps: 200)

// How the project stood before the drag or the typing that's going on now.
var gesture_start: Project? = none

pub live current = @slot.value

live is_in_gesture = @gesture_start is some(start) and start != @current
pub live can_undo = @is_in_gesture or @history.can_undo()
pub live can_redo = not @is_in_gesture and @history.can_redo()

// Makes a change that Undo takes back in one step.
pub fn change(make_change: pure fn(edit Project)) {
  end_gesture()
  adjust(make_change)
  end_gesture()
}

// Makes one of a gesture's many changes. Until `end_gesture`, they're all one step.
pub fn adjust(make_change: pure fn(edit Project)) {
  if @gesture_start is none { @gesture_start = @current }
  @slot.change(make_change)
}

pub fn end_gesture() {
  start = @gesture_start.take() else return
  if start != @current { @history.record(start) }
}

pub fn step_back() {
  end_gesture()
  var restored = copy @current
  if @history.undo(edit restored) { @slot.set(restored) }
}

pub fn step_forward() {
  end_gesture()
  var restored = copy @current
  if @history.redo(edit restored) { @slot.set(restored) }
}

// Otherwise Undo would erase what was just done in another tab.
fn forget_history() {
  @history.clear()
  @gesture_start = none
}
