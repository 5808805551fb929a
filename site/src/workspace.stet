// The plan that's being worked on, and its history.
import extra/undo
import ./rules/plan { Plan }
import ./rules/stroke { Stroke }

var current = plan.example()
var history = undo.History<Plan>.new(max_steps: 200)

// A stroke shows while it's under way, but is only part of the plan once it's finished.
pub var pending: Stroke? = none

live settled = @current.design
pub live design = if @pending is some(pending) { pending.applied_to(@settled) } else { @settled }
pub live assumed = @current.assumed

pub live can_undo = @history.can_undo()
pub live can_redo = @history.can_redo()

// Makes one step that can be undone.
pub fn change(make_change: fn(edit Plan)) {
  @pending = none
  @history.change(edit @current, make_change)
}

// In the middle of a stroke, this takes back just that stroke.
pub fn step_back() {
  if @pending.take() is none { @history.undo(edit @current) }
}

pub fn step_forward() {
  @pending = none
  @history.redo(edit @current)
}

pub fn show_stroke(drawn: Stroke) { @pending = drawn }

pub fn cancel_stroke() { @pending = none }

pub fn finish_stroke() {
  finished = @pending.take() else return
  change(it => it.design = finished.applied_to(it.design))
}
