import json
import test_tabs { BrowserTab, css, open_tab, wait }
import ./driving { enter, move_up, open_plan, shared_cells, shared_link, shared_paragraph }
import ./reading { cell, chance, painting }
import ./rules/assumptions { Assumptions, Percent }
import ./rules/examples { wedge_of_six }
import ./rules/sketches { sketch }

with test_tabs

// Plans are told apart by their new rate, which is 39% in the example.
fn with_rate(rate: Int) -> Plan {
  Plan { ..plan.example(), assumed: Assumptions { new_rate: Percent(F64(rate)) } }
}

fn rate_in(text: Str) -> Int {
  words = text.cut_text("from 30% to ").1 else panic("it names the rates")
  words.cut('%').0.to_int() else panic("the rate is whole")
}

fn shown(tab: BrowserTab) -> Int { rate_in(tab.texts(css(".claim")).join("")) }

fn listed(tab: BrowserTab) -> List<Int> {
  if tab.is_disabled("Earlier plans") { return [] }
  tab.click("Earlier plans")
  rates = tab.texts(css(".entry .result")).map(text => rate_in(text))
  tab.click("Close")
  rates
}

fn pick(tab: BrowserTab, place: Int) {
  tab.click("Earlier plans")
  tab.click(css("dialog li:nth-child({place}) .entry"))
}

fn accept_link(tab: BrowserTab, linked: Plan) {
  tab.visit("/#plan={linked.code()}")
  if tab.is_visible("Open it") { tab.click("Open it") }
}

test "a plan that Start over replaces outlasts a reload, and is listed in every tab" {
  (tab, already_open) = (open_tab("/"), open_tab("/"))
  expect tab.is_disabled("Earlier plans")
  enter(tab, "With new care (%)", "45")
  enter(tab, "Name of Alder Road", "Łódź")
  tab.click("Start over")
  expect listed(already_open) == [45] and listed(open_tab("/")) == [45]
  tab.reload()
  expect chance(tab) == "86.5%" and tab.is_disabled("Start over")

  tab.click("Earlier plans")
  expect tab.texts(css(".entry .extent")) == ["11 clinics, 12 months, 4,260 participants"]
  expect tab.texts(css(".entry .result")) == [">99.9% power for a rise from 30% to 45%"]
  expect tab.has_text(css(".entry .names"), "Łódź, Birchwood")
  tab.click(css(".entry"))
  expect shown(tab) == 45 and tab.is_visible("Remove Łódź") and listed(tab) == [45]
}

test "a plan comes back with its cells, names, sizes, order and assumptions" {
  tab = open_tab("/")
  tab.click(cell(5, 1))
  enter(tab, "Name of Harbor", "Łódź \"2\"")
  enter(tab, "People a month at Juniper", "77")
  move_up(tab, "Kingsway", 3)
  tab.type("ICC slider", "0.1")
  tab.type("Target power", "90%")
  before = tab.stored(:local, "plan")
  tab.click("Start over")
  tab.reload()
  expect tab.stored(:local, "plan") != before
  pick(tab, 1)
  expect tab.stored(:local, "plan") == before and painting(tab, 5) == "100001111111"
}

test "picking keeps the plan that it replaces, and Undo and Redo leave the list alone" {
  tab = open_plan(with_rate(50))
  for rate in [41, 42] { accept_link(tab, with_rate(rate)) }
  tab.reload()
  expect shown(tab) == 42 and listed(tab) == [41, 50]
  pick(tab, 2)
  expect shown(tab) == 50 and listed(tab) == [42, 41, 50]
  tab.click("Undo")
  expect shown(tab) == 42 and listed(tab) == [42, 41, 50] and tab.is_disabled("Undo")
  tab.click("Redo")
  expect shown(tab) == 50 and listed(tab) == [42, 41, 50]

  // It's already the plan, so nothing is replaced.
  pick(tab, 3)
  expect listed(tab) == [42, 41, 50]
  tab.click("Undo")
  expect shown(tab) == 42
}

test "five plans are kept, and one that's replaced again moves to the front" {
  set_time_limit(120s)
  tab = open_tab("/")
  for rate in 41..=47 { accept_link(tab, with_rate(rate)) }
  expect listed(tab) == [46, 45, 44, 43, 42]
  accept_link(tab, with_rate(44))
  expect listed(tab) == [47, 46, 45, 44, 43]
  tab.click("Start over")
  expect listed(tab) == [44, 47, 46, 45, 43]

  // The oldest stays when it's picked, unless the plan that it replaces is a sixth.
  pick(tab, 5)
  expect shown(tab) == 43 and listed(tab) == [44, 47, 46, 45, 43]
  enter(tab, "With new care (%)", "48")
  pick(tab, 5)
  expect shown(tab) == 43 and listed(tab) == [48, 44, 47, 46, 45]
}

test "a link that's declined, damaged or to her own plan keeps nothing" {
  tab = open_plan(with_rate(50))
  tab.visit("/#plan={with_rate(41).code()}")
  tab.click("Keep mine")
  tab.visit("/#plan={with_rate(41).code()[..300]}")
  accept_link(tab, with_rate(50))
  expect shown(tab) == 50 and listed(tab) == []
  accept_link(tab, plan.example())
  expect shown(tab) == 39 and listed(tab) == [50]
}

test "each entry is worked out from its own cells and assumptions" {
  tab = open_plan(Plan { design: sketch(["01.", "01."]), assumed: Assumptions {} })
  accept_link(tab, Plan { design: wedge_of_six(), assumed: Assumptions { new_rate: 45.0 } })
  accept_link(tab, with_rate(30))
  accept_link(tab, Plan {
    ..plan.example(),
    assumed: Assumptions { new_rate: 39.532, target: :ninety },
  })

  tab.click("Start over")
  tab.click("Earlier plans")
  expect tab.texts(css(".entry .extent"))[2..]
    == ["6 clinics, 7 months, 1,435 participants", "2 clinics, 3 months, 40 participants"]
  expect tab.texts(css(".entry .result")) == [
    "89.9% power for a rise from 30% to 39.532%",
    "2.5% power, but the rates are equal",
    "89.2% power for a rise from 30% to 45%, optimistic with only 6 clinics",
    "No estimate",
  ]
}

test "an entry has its own build-up, and names it even if it has no estimate" {
  tab = open_plan(Plan { design: sketch(["01", "01"]), assumed: Assumptions { build_up: 2 } })
  accept_link(tab, Plan { ..plan.example(), assumed: Assumptions { build_up: 3 } })
  tab.click("Start over")
  tab.click("Earlier plans")
  expect tab.texts(css(".entry .extent")) == [
    "11 clinics, 12 months, 4,260 participants, 3 months to full effect",
    "2 clinics, 2 months, 40 participants, 2 months to full effect",
  ]
  expect tab.texts(css(".entry b")) == ["61.4% power", "No estimate"]
  tab.click(css("dialog li:first-child .entry"))
  expect chance(tab) == "61.4%"
}

test "a kept plan that can't be read harms neither the others nor her plan" {
  tab = open_plan(with_rate(50))
  lines = [41, 42, 43].map(rate => json.encode(with_rate(rate)))
  tab.store(:local, "earlier-plans", "{lines[0]}\n{lines[1][..200]}\n{lines[2]}")
  tab.reload()
  expect shown(tab) == 50 and listed(tab) == [41, 43]
  pick(tab, 2)
  expect shown(tab) == 43 and listed(tab) == [50, 41, 43]
}

test "her plan is kept as another tab left it, and each tab adds to the other's list" {
  first = open_plan(with_rate(50))
  second = open_tab("/#plan={with_rate(41).code()}")
  first.click("Start over")
  enter(first, "With new care (%)", "51")
  second.click("Open it")
  expect shown(first) == 41 and listed(first) == [51, 50]

  // The list changes while she's looking at it.
  first.click("Earlier plans")
  second.click("Start over")
  first.click(css(".entry", showing: "from 30% to 50%"))
  expect shown(second) == 50 and listed(second) == [41, 51, 50]
}

type Way = start_over | link | earlier_plan

// Returns the link's question, or else nothing.
fn replace_by(tab: BrowserTab, way: Way) -> Text {
  match way {
    :start_over => tab.click("Start over")
    :earlier_plan => pick(tab, 1)
    :link => tab.visit("/#plan={with_rate(41).code()}")
  }

  question = tab.texts(css("dialog.confirm")).join("")
  if way == :link { tab.click("Open it") }
  question
}

test "she's told where her plan will be" {
  way = each(Way.start_over, Way.link)
  tab = open_plan(with_rate(50))
  told = replace_by(tab, way) + tab.screen()
  expect told.contains("kept in Earlier plans") and not told.contains("store")
  expect listed(tab) == [50] and tab.stored(:local, trial_key) is none
}

test "if the browser can't store her plan, the page says so and promises nothing" {
  way = each(Way.all)
  tab = open_plan(with_rate(49))
  accept_link(tab, with_rate(50))
  tab.set_storage_full(true)
  question = replace_by(tab, way)
  expect question.contains("this browser can't store") == (way == :link)
  expect not (question + tab.screen()).contains("kept")

  // The notice stays, and what it says of Undo is true.
  wait(1m)
  expect tab.has_text(css(".toasts"), "couldn't store the plan that was replaced. Undo brings")
  expect shown(tab) != 50 and listed(tab) == [49]
  tab.click("Undo")
  expect shown(tab) == 50

  tab.set_storage_full(false)
  tab.click("Start over")
  expect listed(tab) == [50, 49]
}

test "if the browser fills up while a link's question is open, she's told after all" {
  tab = open_plan(with_rate(50))
  tab.visit("/#plan={with_rate(41).code()}")
  tab.set_storage_full(true)
  tab.click("Open it")
  expect tab.has_text(css(".toasts"), "couldn't store the plan that was replaced")
  expect listed(tab) == []
}

test "a tab that has missed another's writes loses neither its plan nor its list" {
  tab = open_plan(with_rate(50))
  tab.store(:local, "plan", json.encode(with_rate(51)), is_heard: false)
  tab.store(:local, key, json.encode(with_rate(49)), is_heard: false)
  tab.click("Start over")
  expect listed(tab) == [51, 49]
  tab.click("Undo")
  expect shown(tab) == 51
}

test "changes that couldn't be saved are kept with her plan, once there's room" {
  tab = open_plan(with_rate(50))
  tab.set_storage_full(true)
  enter(tab, "With new care (%)", "51")
  tab.set_storage_full(false)
  tab.click("Start over")
  expect listed(tab) == [51]
}

fn all_that_is_shared(tab: BrowserTab) -> List<Text> {
  [shared_link(tab), shared_paragraph(tab), shared_cells(tab).text()]
}

test "the link, the paragraph and the table hold nothing of the earlier plans" {
  fresh = all_that_is_shared(open_tab("/"))
  tab = open_tab("/")
  enter(tab, "Name of Harbor", "Secret")
  tab.click("Start over")
  expect listed(tab) == [39] and all_that_is_shared(tab) == fresh
}
