// Taking a plan out of the page, and opening one from a link. A link has the whole plan after
// its #, which a browser never sends to a server.
import browser
import router
import widgets/dialog
import widgets/toasts
import ./keeping
import ./rules/plan
import ./rules/report
import ./workspace

const prefix = "plan="

pub fn copy_link() {
  page = "{window.location.origin}{window.location.pathname}"
  copy_text("{page}#{prefix}{workspace.current.code()}", "Copied a link that holds the whole plan.")
}

pub fn copy_paragraph() {
  copy_text(report.paragraph(workspace.current), "Copied the paragraph.")
}

pub fn download_cells() {
  // Excel reads the file as UTF-8 only if it begins with this mark.
  Files.download(File(["\u{feff}", report.cells_csv(workspace.current)], "staggered-trial.csv"))
}

action copy_text(text: Text, notice: Text) {
  queue if running

  if await Clipboard.write(text) {
    toasts.show(notice, kind: :success)
  } else {
    toasts.show("This browser wouldn't allow the copy.", kind: :error)
  }
}

// Opens the plan that's in the address, if there is one.
pub fn open_link() {
  fragment = router.fragment()
  code = fragment.strip_prefix(prefix) else return
  match plan.from_code(code) {
    some(linked) => if await may_replace_with(linked) { workspace.replace_with(linked) }
    none =>
      toasts.show("That link is damaged, so your own plan is shown.", kind: :error, duration: 0s)
  }

  // If the plan stayed in the address, a reload would bring it back over her changes.
  router.replace("#")
}

fn may_replace_with(linked: plan.Plan) -> Bool {
  if workspace.current == linked or workspace.is_example { return true }
  fate = if keeping.has_room_for(workspace.current) {
    "It replaces yours, which will be kept in Earlier plans."
  } else {
    "It replaces yours, which this browser can't store."
  }

  await dialog.confirm(
    "Open the plan in this link?",
    detail: "{fate} {workspace.undo_promise}",
    accept: "Open it",
    decline: "Keep mine",
  )
}
