// All that's saved in the browser: the open project, and those that links have pushed aside.
import format { Flat }
import json { Json }
import ./project { Project }

// `linked` is the latest link's project. Until that's been changed, its link can bring it back.
pub data Workspace {
  open: Flat<Project> = Flat(Project {}),
  set_aside: List<Project> = [],
  linked: Project? = none,
}

pub Workspace is Json { is_saved = true }

// The project is here, and is someone's work: not the page's example, or just what a link gave.
spec fn Workspace.keeps(self, project: Project) -> Bool {
  project != Project {}
    and (@set_aside.has(project) or (project == @open.value and @linked != project))
}

pub fn Workspace.open_link(edit self, shared: Project) {
  claim @open.value == shared
  claim every project: Project {
    if (old self).keeps(project) { @keeps(project) }
  }

  is_own = @set_aside.has(shared) or (shared == @open.value and @linked != shared)
  @switch_to(shared)
  @linked = if is_own { none } else { shared }
}

pub fn Workspace.bring_back(edit self, wanted: Project) {
  claim @open.value == wanted
  claim every project: Project {
    if (old self).keeps(project) { @keeps(project) }
  }

  @switch_to(wanted)
  @linked = none
}

pub fn Workspace.forget(edit self, unwanted: Project) {
  claim @open.value == (old self).open.value and not @set_aside.has(unwanted)
  claim every project in old @set_aside { project == unwanted or @set_aside.has(project) }

  @set_aside.retain(project => project != unwanted)
}

fn Workspace.switch_to(edit self, next: Project) {
  leaving = copy @open.value
  if leaving != Project {} and @linked != leaving and not @set_aside.has(leaving) {
    @set_aside.push(leaving)
  }

  @set_aside.retain(project => project != next)
  @open = Flat(copy next)
}

test "a project that was saved by itself is the open one, and can still be read by itself" {
  project = Project { budget: 2 }
  expect json.try_decode<Workspace>(json.encode(project)) == Workspace { open: Flat(project) }

  workspace = Workspace { open: Flat(project), set_aside: [Project { budget: 3 }] }
  expect json.try_decode<Project>(json.encode(workspace)) == project
}
