// Undo and Redo by their keys, from inside a field.
import json
import random
import test_tabs { BrowserTab, css, open_tab }
import ./driving { carryover, enter, icc, months_to_full, open_plan, pick_layout }
import ./reading { chance }
import ./rules/assumptions { Assumptions }
import ./rules/plan { Plan }
import ./rules/sketches { sketch }

with test_tabs

test "the keys undo and redo an entry in Months or Clinics, with the cells that it took" {
  tab = open_tab("/")
  enter(tab, "Months", "6")
  expect chance(tab) == "57.1%"
  for (key, months, power) in [
    ("ctrl+z", "12", "86.5%"),
    ("ctrl+shift+z", "6", "57.1%"),
    ("ctrl+z", "12", "86.5%"),
  ] {
    tab.press(key)
    expect tab.value("Months") == months and chance(tab) == power
  }

  tab.press("tab")
  tab.reload()
  expect chance(tab) == "86.5%" and tab.is_disabled("Start over")
  enter(tab, "Clinics", "8")
  for key in ["ctrl+z", "tab"] { tab.press(key) }
  expect chance(tab) == "86.5%"
  for name in ["Ivy Lane", "Juniper", "Kingsway"] { expect tab.value("Name of {name}") == name }
}

test "the keys go back through every kind of step, and take back typing by itself" {
  tab = open_tab("/")
  enter(tab, "Months", "18")
  pick_layout(tab, "Stepped wedge")
  expect chance(tab) == "91.6%"
  enter(tab, icc, "0.1")
  expect chance(tab) == "84.0%"
  tab.press("ctrl+z")
  expect tab.value(icc) == "0.05" and chance(tab) == "91.6%"
  tab.press("ctrl+z")
  expect chance(tab) == "88.2%" and tab.is_focused(icc)
  tab.press("tab")
  expect tab.value("Months") == "18" and chance(tab) == "88.2%"
  tab.type(icc, "0.2")
  for key in ["ctrl+z", "tab"] { tab.press(key) }
  expect tab.value(icc) == "0.05" and tab.value("Months") == "18" and chance(tab) == "88.2%"
}

// Every field that takes typing, in the page's order, and what it should show for this plan.
fn fields_of(shown: Plan) -> List<(Text, Text)> {
  (clinics, assumed) = (shown.design.clinics, shown.assumed)
  var fields: List<(Text, Text)> = [
    ("Clinics", "{clinics.size}"),
    ("Months", "{shown.design.month_count}"),
  ]
  for row, clinic in clinics {
    fields.push((css(".clinics > li:nth-child({row + 1}) .name"), clinic.name))
    fields.push((css(".clinics > li:nth-child({row + 1}) input.count"), "{clinic.size}"))
  }

  if assumed.outcome == :rate {
    fields.push(("With usual care (%)", "{assumed.usual_rate}"))
    fields.push(("With new care (%)", "{assumed.new_rate}"))
  } else {
    fields.push(("Difference in means", "{assumed.difference}"))
    fields.push(("Standard deviation", "{assumed.deviation}"))
  }

  fields.push((months_to_full, "{assumed.build_up}"))
  fields.push((css("#common-size"), shown.design.common_size().map(size => "{size}") else ""))
  fields.push((icc, "{assumed.alike.icc}"))
  fields.push((carryover, "{assumed.alike.carryover}"))
  fields
}

fn saved_plan(tab: BrowserTab) -> Plan {
  json.try_decode<Plan>(tab.stored(:local, "plan") else "") else panic("a plan is saved")
}

fn expect_plan(tab: BrowserTab, wanted: Plan) {
  expect saved_plan(tab) == wanted
  for (field, text) in fields_of(wanted) { expect tab.value(field) == text }
}

fn small_plan(assumed: Assumptions = Assumptions {}) -> Plan {
  Plan { design: sketch(["011", "001"], sizes: [30, 45]), assumed }
}

test "in every field, Ctrl+Z takes back any typing, and then the step before it" {
  set_time_limit(120s)
  before = small_plan(Assumptions { outcome: each(:rate, :average) })
  tab = open_plan(before)
  expect tab.count(css("input:not([type=range])")) == fields_of(before).size
  tab.click("t test")
  after = saved_plan(tab)
  for (field, shown) in fields_of(before) {
    for text in ["1", "", "1e"] {
      // Emptying a field that's empty already types nothing.
      if text.is_empty() and shown.is_empty() { continue }
      tab.type(field, text)
      tab.press("ctrl+z")
      expect saved_plan(tab) == after and tab.is_focused(field)
    }

    tab.press("ctrl+z")
    expect_plan(tab, before)
    tab.press("ctrl+shift+z")
    tab.press("tab")
    expect_plan(tab, after)
  }
}

test "an entry that was refused is still only typing, and one that changed nothing isn't" {
  tab = open_tab("/")
  enter(tab, "Months", "6")
  enter(tab, icc, "5")
  tab.press("ctrl+z")
  expect tab.value(icc) == "0.05" and chance(tab) == "57.1%"
  for text in ["0.05", "0.050"] {
    enter(tab, icc, text)
    tab.press("ctrl+z")
    expect chance(tab) == "86.5%"
    tab.press("ctrl+shift+z")
  }
}

test "typing is taken back to the plan as another tab has left it" {
  (tab, other) = (open_tab("/"), open_tab("/"))
  tab.type(icc, "0.2")
  enter(other, icc, "0.1")
  for key in ["ctrl+z", "tab"] { tab.press(key) }
  expect tab.value(icc) == "0.1" and chance(tab) == "79.5%"
}

test "the keys go on working once they've removed the field that she's in" {
  tab = open_tab("/")
  enter(tab, "Months", "6")
  tab.click("Add a clinic")
  enter(tab, css(".clinics > li:last-child .name"), "Larch")
  for _ in 0..3 { tab.press("ctrl+z") }
  expect chance(tab) == "86.5%"
}

test "the keys change nothing behind a dialog" {
  tab = open_tab("/")
  enter(tab, "Months", "6")
  tab.click("How it works")
  for key in ["ctrl+z", "escape"] { tab.press(key) }
  for key in ["ctrl+y", "tab"] { tab.press_in("Months", key) }
  expect tab.value("Months") == "6" and chance(tab) == "57.1%"
}

type Step = enter | type_only | switch_outcome | undo_key | redo_key | undo_button | redo_button

// The plans that she has had, and which of them she's on.
data Trail { plans: List<Plan>, at: Int = 0 }

fn Trail.follow(edit self, next: Plan) {
  if next == @plans[@at] { return }
  @plans.truncate(@at + 1)
  @plans.push(next)
  @at += 1
}

fn Trail.move(edit self, steps: Int) { @at = (@at + steps).clamp(0, @plans.size - 1) }

test "Undo and Redo, by key or by button, only ever retrace the plans that she had" {
  set_time_limit(120s)
  var rng = random.new(each(0..4)), trail = Trail { plans: [small_plan()] }
  tab = open_plan(small_plan())
  for _ in 0..30 {
    fields = fields_of(trail.plans[trail.at])
    field = fields[rng.below(fields.size)].0
    text = ["1", "2", "4", "0.5"][rng.below(4)]
    step = Step.all[rng.below(Step.all.size)]
    match step {
      :enter => {
        tab.type(field, text)
        tab.press("tab")
        trail.follow(saved_plan(tab))
      }
      :type_only => {
        tab.type(field, text)
        is_redo = rng.below(2) == 0
        tab.press(if is_redo { "ctrl+shift+z" } else { "ctrl+z" })
        if is_redo { trail.move(1) }
      }
      :switch_outcome => {
        tab.press_in(css("[aria-label=Outcome] [aria-pressed=false]"), "enter")
        trail.follow(saved_plan(tab))
      }
      :undo_key | :redo_key => {
        tab.press_in(field, if step == :undo_key { "ctrl+z" } else { "ctrl+shift+z" })
        trail.move(if step == :undo_key { -1 } else { 1 })
      }
      :undo_button | :redo_button => {
        button = if step == :undo_button { "Undo" } else { "Redo" }
        if tab.is_enabled(button) { tab.click(button) }
        trail.move(if step == :undo_button { -1 } else { 1 })
      }
    }

    expect_plan(tab, trail.plans[trail.at])
  }
}
