import json
import test_tabs { BrowserTab, css, open_tab, wait }
import ./driving { enter, months_to_full, open_drops, open_plan, pick_layout }
import ./reading { cell, chance, figures, outcome, shares }
import ./rules/assumptions { Assumptions }
import ./rules/earlier { Earlier }
import ./rules/plan { Plan }
import ./rules/studies { AnyStudy, largest }
import ./rules/totals

fn open_largest() -> BrowserTab {
  tab = open_tab("/")
  enter(tab, "Clinics", "40")
  enter(tab, "Months", "36")
  enter(tab, css("#common-size"), "10000")
  tab
}

fn draw_wedge(tab: BrowserTab) {
  tab.click("Rollout")
  tab.press_in(cell(1, 2), "shift+ctrl+end")
  tab.press("enter")
}

test "the largest study can be painted, ranked and trimmed" with test_tabs {
  set_time_limit(480s)
  tab = open_largest()
  draw_wedge(tab)
  expect figures(tab)[..3] == ["14,400,000", "1,440", "0.550 points"]
  expect shares(tab, 1) == "2.3 1.3{" 0.0".repeat(34)}"
  expect shares(tab, 40) == "{"0.0 ".repeat(34)}1.3 2.3"

  // A rise of one point is small enough for the power to depend on every clinic.
  enter(tab, "With new care (%)", "31")
  expect chance(tab) == "46.3%" and figures(tab)[2] == "0.535 points"
  tab.click("Layouts")
  cards = tab.texts(css(".choice .result"))
  expect cards.first() == "46.3% power with 14,400,000 people"
  expect cards.last() == "6.2% power with 14,400,000 people"
  tab.press("escape")
  tab.click("Undo")
  tab.click("Unmeasured")
  wait(600ms)  // The grid takes no press just after a dialog has closed.
  tab.click(cell(20, 3))
  expect figures(tab)[..2] == ["14,390,000", "1,439"]
  open_drops(tab)
  expect tab.has_text(css(".drops .advice"), "The suggestion stops there to keep 10 clinics.")
  tab.click(css(".drops .primary"))
  expect tab.is_visible("Meets the target of 80% power")
  expect tab.texts(css(".clinic .total")).count(total => total != "0") == 10
}

test "the largest study keeps its drops' promise with the longest build-up" with test_tabs {
  set_time_limit(120s)
  tab = open_largest()
  draw_wedge(tab)
  enter(tab, months_to_full, "12")
  expect chance(tab) == "98.6%" and figures(tab)[2] == "2.16 points"
  expect tab.has_text(css(".build-up"), "find 0.637 points on average, with 21.1% power.")
  open_drops(tab)
  expect tab.count(css(".what-if .power")) == 12
  promise = outcome(tab)[0]
  tab.click(css(".drops .primary"))
  expect promise == "98.6% → {chance(tab)}" and figures(tab)[1] != "1,440"
  expect tab.is_visible("Meets the target of 80% power")
}

// The first power was worked out by a separate program.
test "the largest study keeps its drops' promise by the t test" with test_tabs {
  set_time_limit(480s)
  tab = open_largest()
  pick_layout(tab, "Stepped wedge")
  enter(tab, "With new care (%)", "32")
  tab.click("t test")
  expect chance(tab) == "95.2%" and tab.is_visible("(t test, 38 degrees of freedom)")
  open_drops(tab)
  promise = outcome(tab)[0]
  tab.click(css(".drops .primary"))
  expect promise == "95.2% → {chance(tab)}" and tab.has_text(css(".headline"), "Meets the target")
  expect not tab.is_visible("(t test, 38 degrees of freedom)")
}

test "five of the largest plans can be kept, listed and picked" with test_tabs {
  set_time_limit(120s)
  plans = List.filled_by(5, seed => Plan {
    design: AnyStudy { ..largest, seed: u64(seed) }.design(),
    assumed: Assumptions {},
  })

  var kept = Earlier()
  for replaced in reverse plans[1..] { kept.keep(replaced) }
  tab = open_plan(plans[0])
  tab.store(:local, "earlier-plans", kept.text())
  tab.click("Start over")
  tab.resize(360, 700)
  tab.click("Earlier plans")
  expect tab.texts(css(".entry .extent")) == plans.map(
    listed => "40 clinics, 36 months, {totals.count(listed.design.clinics).people.with_commas()} participants"
  )
  expect not tab.overflows_horizontally(css("dialog"))
  tab.click(css("dialog li:last-child .entry"))
  expect tab.stored(:local, "plan") == json.encode(plans[4])
}
