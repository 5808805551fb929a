// The studies that README.md works through. If a figure changes here, change it there too.
import test_tabs { css, open_tab }
import ./driving { enter, open_drops, open_plan }
import ./reading { cell, chance, figures, marks, outcome, readout }
import ./rules/assumptions { Assumptions }
import ./rules/likeness { Likeness }
import ./rules/plan { Plan }
import ./rules/sketches { sketch }

with test_tabs

test "the first study comes out as it's shown" {
  set_time_limit(120s)
  tab = open_tab("/")
  enter(tab, "Clinics", "12")
  enter(tab, "Months", "7")
  enter(tab, css("#common-size"), "40")
  enter(tab, "With new care (%)", "42")

  tab.click("Rollout")
  tab.drag(cell(1, 4), cell(12, 4))
  expect tab.has_text(css(".headline"), "No estimate")

  tab.drag(cell(1, 2), cell(12, 7))
  expect List.filled_by(12, row => marks(tab, row + 1).find('1') else 0)
    == [1, 1, 2, 2, 3, 3, 4, 4, 5, 5, 6, 6]
  expect chance(tab) == "97.2%" and figures(tab)[..2] == ["3,360", "84"]

  tab.hover(cell(1, 2))
  expect readout(tab).starts_with("Alder Road, month 2:")
  expect readout(tab).ends_with("4.4% of the information is lost and the power is 96.6%.")

  tab.click("t test")
  expect chance(tab) == "93.6%" and tab.is_visible("(t test, 10 degrees of freedom)")

  open_drops(tab)
  expect tab.count(css(".marked")) == 62 and outcome(tab)[1] == "2,480"
  tab.click("Drop the 62 crossed out")
  expect chance(tab) == "81.2%" and figures(tab)[..2] == ["880", "22"]
}

test "unequal arms have the power of a rate's single variance" {
  design = sketch(List.filled(4, "1") + List.filled(16, "0"), sizes: List.filled(20, 18))
  assumed = Assumptions { usual_rate: 10.0, new_rate: 25.0, alike: Likeness { icc: 0.0 } }
  expect chance(open_plan(Plan { design, assumed })) == "86.4%"
}
