// Links that carry a project to someone else.
import browser
import router
import widgets/toasts
import ../rules/project { Project, from_fragment, is_shared }
import ./form
import ./store

pub action copy_link() {
  skip if running

  if await Clipboard.write("{browser.window.origin}/#{store.current.fragment()}") {
    toasts.show("Copied a link to this design and its screens.", kind: :success)
  } else {
    toasts.show("This browser wouldn't copy the link.", kind: :error)
  }
}

// The link is taken out of the address, or a reload would undo all that was done since.
task open_link {
  restart on router.url

  fragment = router.fragment()
  if not is_shared(fragment) { return }

  if from_fragment(fragment) is some(shared) {
    open(shared)
  } else {
    toasts.show("That link is damaged, so nothing was changed.", kind: :error, duration: 0s)
  }

  router.replace("/")
}

fn open(shared: Project) {
  if shared == store.current { return }

  form.discard()
  store.change_workspace(workspace => workspace.open_link(shared))
  toasts.show("Opened the design in the link.")
}

pub fn bring_back(project: Project) {
  form.discard()
  store.change_workspace(workspace => workspace.bring_back(project))
}

pub fn forget(project: Project) {
  store.change_workspace(workspace => workspace.forget(project))
}
