// The plan that's being worked on, which is saved in the browser, and its history.
import storage
import extra/undo
import widgets/toasts
import ./keeping
import ./rules/assumptions { Assumptions }
import ./rules/design { Design }
import ./rules/earlier
import ./rules/plan { Plan }
import ./rules/stroke { Stroke }

live saved = storage.slot("plan", plan.example(), on.outside_change: forget_history())
pub live current = @saved.value

var history = undo.History<Plan>.new(max_steps: 200)

// This is said wherever the whole plan is replaced. If it can't be kept, Undo has its only copy.
pub const undo_promise = "Undo brings your plan back, until you reload or close this page, or make a change in another tab."

// A stroke shows while it's under way, but is only part of the plan once it's finished.
pub var pending: Stroke? = none

// Whether the latest step came from a slider that's still moving.
var is_sliding = false

live settled = @current.design
pub live design = if @pending is some(pending) { pending.applied_to(@settled) } else { @settled }
pub live assumed = @current.assumed

pub live is_example = @current == plan.example()
pub live can_undo = @history.can_undo()
pub live can_redo = @history.can_redo()

task report_unreadable {
  run while @saved.is_unreadable

  toasts.show(
    "The plan that's saved in this browser couldn't be read, so the example is shown.",
    kind: :error,
    duration: 0s,
  )
}

// Makes one step that can be undone. A stroke goes on, since the press that begins one may be what
// makes a field hand in its entry, unless that moves the cells that the stroke was aimed at.
pub fn change(make_change: fn(edit Plan)) {
  end_slide()
  revise(it => @history.change(edit it, make_change))
}

// Puts a whole plan in place of hers, which is kept first. If the browser won't store hers, this
// says so and returns false.
pub fn replace_with(next: Plan) -> ignorable Bool {
  // It's the saved plan that's about to be overwritten, even if this tab hasn't heard of it yet.
  @saved.read_again()
  is_safe = not earlier.is_lost(@current, next) or keeping.keep(@current)
  change(it => it = next)
  if not is_safe {
    toasts.show(
      "This browser couldn't store the plan that was replaced. {undo_promise}",
      kind: :error,
      duration: 0s,
    )
  }

  is_safe
}

fn revise(make_change: fn(edit Plan)) {
  var revised = copy @current
  make_change(edit revised)
  if revised.design.shape() != @settled.shape() { cancel_stroke() }
  @saved.set(revised)
}

// Another tab has changed the plan, and an Undo here would erase its work.
fn forget_history() {
  interrupt()
  @history.clear()
}

pub fn redesign(make_change: fn(edit Design)) { change(it => make_change(edit it.design)) }

pub fn assume(make_change: fn(edit Assumptions)) { change(it => make_change(edit it.assumed)) }

// All the changes from one drag of a slider are one step.
pub fn slide(make_change: fn(edit Assumptions)) {
  if @is_sliding { return revise(it => make_change(edit it.assumed)) }

  // There's no step to add to until something has changed.
  before = copy @assumed
  assume(make_change)
  @is_sliding = @assumed != before
}

pub fn end_slide() { @is_sliding = false }

fn interrupt() { (@pending, @is_sliding) = (none, false) }

// In the middle of a stroke, this takes back just that stroke.
pub fn step_back() {
  claim keeping.keep never called

  if @pending is none { revise(it => @history.undo(edit it)) }
  interrupt()
}

pub fn step_forward() {
  claim keeping.keep never called

  interrupt()
  revise(it => @history.redo(edit it))
}

pub fn show_stroke(drawn: Stroke) { @pending = drawn }

pub fn cancel_stroke() { @pending = none }

pub fn finish_stroke() {
  finished = @pending.take() else return
  change(it => it.design = finished.applied_to(it.design))
}
