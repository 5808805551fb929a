// Links that carry a whole plan. It's after the #, which a browser never sends to a server.
import browser
import router
import widgets/dialog
import widgets/toasts
import ./rules/plan
import ./workspace

const prefix = "plan="

pub action copy_link() {
  skip if running

  link = "{window.location.origin}{window.location.pathname}#{prefix}{workspace.current.code()}"
  if await Clipboard.write(link) {
    toasts.show("Copied a link that holds the whole plan.", kind: :success)
  } else {
    toasts.show("This browser wouldn't allow the copy.", kind: :error)
  }
}

// Opens the plan that's in the address, if there is one.
pub fn open_link() {
  fragment = router.fragment()
  code = fragment.strip_prefix(prefix) else return
  match plan.from_code(code) {
    some(linked) => if await may_replace_with(linked) { workspace.change(it => it = linked) }
    none =>
      toasts.show("That link is damaged, so your own plan is shown.", kind: :error, duration: 0s)
  }

  // If the plan stayed in the address, a reload would bring it back over her changes.
  router.replace("#")
}

fn may_replace_with(linked: plan.Plan) -> Bool {
  if workspace.current == linked or workspace.current == plan.example() { return true }
  await dialog.confirm(
    "Open the plan in this link?",
    detail: "It replaces the one that's saved in this browser. Undo brings yours back, until you reload or close the page.",
    accept: "Open it",
    decline: "Keep mine",
  )
}
