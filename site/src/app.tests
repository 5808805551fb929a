import test_tabs { css, open_tab }
import ./driving { enter }
import ./reading { cell, chance, figures, shares }

with test_tabs

test "the example's result is shown" {
  tab = open_tab("/")
  expect chance(tab) == "86.5%"
  expect tab.is_visible("chance of detecting a rise from 30% to 39%")
  expect tab.is_visible("Meets the target of 80% power")
  expect figures(tab) == ["4,260", "132", "2.94 points", "8.22 points"]
  expect tab.texts(css(".figures .detail"))
    == ["2,125 usual, 2,135 new", "of 132 clinic-months", "95% interval ±5.76", "with 80% power"]
}

test "each cell shows its share, and is shaded against the largest" {
  tab = open_tab("/")
  expect shares(tab, 1) == "4.4 2.8 1.3 0.4 0.2 0.1 0.0 0.0 0.0 0.1 0.1 0.5"
  expect shares(tab, 6) == "0.2 0.0 0.0 0.4 1.3 3.7 3.4 1.4 0.4 0.1 0.0 0.2"
  expect shares(tab, 11) == "0.5 0.1 0.1 0.0 0.0 0.0 0.1 0.2 0.5 1.3 3.0 5.1"
  expect tab.attribute(cell(11, 12), "style") == "--depth: 1;"
  expect tab.attribute(cell(1, 1), "style") == "--depth: 0.86;"
  expect tab.texts(css(".scale")) == ["Information lost without the cell: 0% 5.1%"]
}

test "each clinic has its total, and the months that compare are marked" {
  tab = open_tab("/")
  expect tab.texts(css(".clinic .total")).join(" ") == "420 300 480 360 360 540 240 420 360 300 480"
  expect tab.texts(css(".months .compared")).join(" ") == "2 3 4 5 6 7 8 9 10 11"
}

test "the page warns when few clinics are measured" {
  tab = open_tab("/")
  enter(tab, "Clinics", "10")
  expect not tab.has_text(css(".verdict"), "optimistic")
  tab.click("Unmeasured")
  tab.drag(cell(10, 1), cell(10, 12))
  expect tab.has_text(css(".verdict"), "The figure is optimistic with only 9 clinics.")
}

test "starting over brings back the example, and can be undone" {
  tab = open_tab("/")
  expect tab.is_disabled("Start over")
  enter(tab, "With new care (%)", "36")
  tab.click("Start over")
  expect chance(tab) == "86.5%"
  tab.click("Undo")
  expect chance(tab) == "54.0%"
}

test "the method is explained" {
  tab = open_tab("/")
  tab.click("How it works")
  expect tab.is_visible("What it leaves out") and tab.is_visible("Rollout brush")
  expect tab.is_visible("An effect that builds up")
  expect tab.has_text(css("dialog"), "the chance that a noncentral t is above")
  tab.click("Close")
  expect not tab.is_visible("What it leaves out")
}

test "the page fits each screen, and the answer stays in sight" {
  tab = open_tab("/")
  enter(tab, "Clinics", "30")
  for width in [360, 800, 1280] {
    tab.resize(width, 700)
    tab.focus(cell(1, 1))
    tab.press("ctrl+end")
    expect not tab.overflows_horizontally(css("html"))
    expect 0.0 <= tab.bounding_box(css(".chance")).y < 60.0
  }
}

test "random use never breaks the page" {
  set_time_limit(120s)
  open_tab("/").run_random_steps(120)
}
