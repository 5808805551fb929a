// An effect that takes months to build up. The figures are the owner's.
import csv
import test_tabs { BrowserTab, css, open_tab, wait }
import ./driving {
  address_of, enter, months_to_full, open_drops, open_plan, shared_cells, shared_link,
}
import ./reading { cell, chance, figures, if_ignored, outcome, shares }
import ./rules/examples { interrupted, late_start, misleading }
import ./rules/plan { Plan }
import ./rules/sketches { sketch }

with test_tabs

fn open_example(build_up: Int) -> BrowserTab {
  tab = open_tab("/")
  enter(tab, months_to_full, "{build_up}")
  tab
}

test "the months to full effect are checked, saved and undone" {
  tab = open_tab("/")
  for text in ["0", "13", "2.5", ""] {
    tab.type(months_to_full, text)
    tab.press("tab")
    expect chance(tab) == "86.5%" and tab.value(months_to_full) == "1" and tab.is_disabled("Undo")
  }

  enter(tab, months_to_full, "12")
  expect chance(tab) == "14.0%"
  tab.click("Undo")
  expect chance(tab) == "86.5%" and tab.value(months_to_full) == "1"
  tab.click("Redo")
  tab.reload()
  expect chance(tab) == "14.0%" and tab.value(months_to_full) == "12"
}

test "the result, the shares, the drops and the layouts follow the build-up" {
  tab = open_example(3)
  expect chance(tab) == "61.4%" and figures(tab) == ["4,260", "132", "4.00 points", "11.3 points"]
  expect shares(tab, 1).starts_with("3.9 0.2 0.5 3.2 ")
  expect if_ignored(tab) == "would find 4.66 points on average, with 35.4% power."
  open_drops(tab)
  expect tab.count(css(".marked")) == 36 and outcome(tab)[0] == "61.4% → 60.9%"
  tab.click("Layouts")
  expect tab.texts(css(".choice b"))
    == ["61.4%", "60.6%", "28.3%", "56.8%", "49.2%", "37.1%"].map(power => "{power} power")
}

test "the drops give the power that they promised, after a reload and through a link too" {
  tab = open_example(3)
  enter(tab, "With new care (%)", "43")
  open_drops(tab)
  expect outcome(tab) == ["89.7% → 80.4%", "3,150", "11 of 11", "76.4%"]
  tab.click("Drop the 99 crossed out")
  expect chance(tab) == "80.4%" and figures(tab)[..2] == ["1,110", "33"]
  tab.reload()
  colleague = open_tab(address_of(shared_link(tab)), browser: "colleague")
  for shown in [tab, colleague] {
    expect chance(shown) == "80.4%" and figures(shown)[..2] == ["1,110", "33"]

    // It's 79.996%, which mustn't be rounded up to the target.
    expect if_ignored(shown) == "would find 12.6 points on average, with 79.9% power."
  }

  birchwood = csv.rows(shared_cells(tab).text(), ',').filter(row => row[0] == "Birchwood")
  expect birchwood.filter(row => row[2] != "unmeasured").map(row => row[1]) == ["2", "5", "6"]
  expect birchwood.map(row => row[5]).join(" ") == "0 0 1 2 3 4 5 6 7 8 9 10"
}

test "drops that were ranked for another build-up are neither marked nor taken" {
  tab = open_example(3)
  open_drops(tab)
  tab.click("Undo")
  expect tab.count(css(".marked")) == 0 and tab.is_disabled(css(".drops .primary"))
  wait(1s)
  expect tab.is_enabled("Drop the 88 crossed out")
}

test "an unmeasured month of new care counts, so the readout's promise is kept" {
  (build_up, if_new, if_usual) = each((3, "61.3%", "59.7%"), (1, "85.6%", "85.6%"))
  tab = open_example(build_up)
  tab.hover(cell(1, 2))
  expect tab.has_text(css(".readout"), "the power is {if_new}.")
  expect tab.has_text(css(".readout"), "month 1 of") == (build_up == 3)
  tab.click("Unmeasured")
  tab.click(cell(1, 2))
  expect chance(tab) == if_new and figures(tab)[0] == "4,225"
  for brush in ["Usual care", "Unmeasured"] {
    tab.click(brush)
    tab.click(cell(1, 2))
  }

  expect chance(tab) == if_usual and figures(tab)[0] == "4,225"
}

test "a build-up gives an estimate where only new care is measured" {
  tab = open_plan(late_start(1))
  expect tab.has_text(css(".verdict"), "No estimate") and tab.count(css(".months .compared")) == 0
  enter(tab, months_to_full, "2")
  expect chance(tab) == "10.5%" and figures(tab)[2] == "2.83"
  expect tab.texts(css(".months .compared")) == ["2"]
  expect if_ignored(tab) == "has no estimate, as no month measures both kinds of care."
  tab.hover(cell(2, 2))
  expect tab.has_text(css(".readout"), "Without them there would be no estimate.")
  tab.hover(cell(2, 3))
  expect tab.has_text(css(".readout"), "the power is 10.5%.")
}

test "clinics that began new care together have no estimate at any build-up" {
  tab = open_plan(Plan { ..late_start(1), design: sketch(["111", "n11"], sizes: [100, 100]) })
  for build_up in 1..=12 {
    enter(tab, months_to_full, "{build_up}")
    expect tab.has_text(css(".verdict"), "No estimate") and chance(tab) == ""
  }
}

test "usual care restarts the count" {
  tab = open_plan(interrupted())
  expect chance(tab) == "78.2%" and figures(tab)[0] == "1,100" and figures(tab)[2] == "1.10"
  expect if_ignored(tab) == "would find 1.75 on average, with 69.7% power."
}

test "an analysis that ignores the build-up can find the wrong direction" {
  tab = open_plan(misleading())
  expect chance(tab) == "13.5%"
  expect if_ignored(tab) == "would find 0.198 in the wrong direction on average, with 0.7% power."

  // Equal rates have no direction to get wrong.
  tab.click("A yes-or-no rate")
  enter(tab, "With new care (%)", "30")
  expect if_ignored(tab) == "would find 0 points on average, with 2.5% power."
}

test "a fall is found in the right direction too, and nothing is said with no build-up" {
  tab = open_example(3)
  enter(tab, "With usual care (%)", "70")
  enter(tab, "With new care (%)", "61")
  expect if_ignored(tab) == "would find 4.66 points on average, with 35.4% power."
  enter(tab, months_to_full, "1")
  expect not tab.has_text(css("body"), "ignores the build-up")
}

test "a stroke that changes what's said of that analysis doesn't move the grid" {
  set_time_limit(120s)
  tab = open_plan(misleading())
  tab.click("A yes-or-no rate")
  for width in [360, 520, 720, 970, 1280] {
    tab.resize(width, 900)
    tab.focus(cell(2, 1))
    before = tab.bounding_box(cell(2, 1))
    for (brush, words) in [("n", "no estimate"), ("u", "would find")] {
      for key in [brush, "shift+end"] { tab.press(key) }
      expect if_ignored(tab).contains(words) and tab.bounding_box(cell(2, 1)).y == before.y
      for key in ["escape", "home"] { tab.press(key) }
    }

    expect not tab.overflows_horizontally(css("html"))
  }
}

test "the grid and the readout show which cells are still building up" {
  tab = open_plan(interrupted())
  expect tab.is_visible("Still building up, to the fraction that the bar shows")
  bars = [1, 2, 5, 6].map(month => css(".cell:nth-child({month}) .progress"))
  expect bars.map(bar => tab.attribute(bar, "style") else "")
    == ["0.33", "0.67", "0.33", "0.67"].map(fraction => "--fraction: {fraction};")
  expect tab.count(css(".cell .progress")) == 4
  expect tab.name_of(cell(1, 2))
    == "Clinic 1, month 2: New care, unmeasured, month 2 of 3 to full effect"
  for (month, words) in [
    (1, "100 people with new care, in month 1 of 3."),
    (2, "unmeasured new care, in month 2 of 3."),
    (3, "100 people with new care, at full effect."),
    (4, "100 people with usual care."),
  ] {
    tab.hover(cell(1, month))
    expect tab.has_text(css(".readout"), "Clinic 1, month {month}: {words}")
  }

  enter(tab, months_to_full, "1")
  expect tab.count(css(".progress")) == 0
}

test "the marked months, their legend and the advice go by the fractions" {
  tab = open_example(3)
  expect tab.texts(css(".months .compared")).join(" ") == "2 3 4 5 6 7 8 9 10 11 12"
  expect tab.has_text(css(".board"), "A month that measures different fractions of the effect")
  tab.click("Rollout")
  for (month, remedy) in [(7, "Have some clinics switch earlier."), (1, "or stagger the starts.")] {
    tab.drag(cell(1, month), cell(11, month))
    expect tab.has_text(css(".headline"), "No month measures different fractions of the effect.")
    expect tab.has_text(css(".headline"), remedy)
  }

  enter(tab, months_to_full, "1")
  expect tab.has_text(css(".board"), "A month that has both kinds of care")
  expect tab.has_text(css(".headline"), "Nobody is measured under usual care.")
}

test "the result doesn't hide the cell that has the focus" {
  set_time_limit(120s)
  tab = open_example(3)
  enter(tab, "Clinics", "30")
  tab.resize(1280, 700)
  tab.focus(cell(30, 1))
  for row in reverse 10..30 {
    tab.press("up")
    result = tab.bounding_box(css(".verdict"))
    expect tab.bounding_box(cell(row, 1)).y >= result.y + result.height
  }
}
