import test_tabs { css, open_tab, wait }
import ./reading { cell, chance, enter, figures, open_plan }
import ./rules/assumptions { Assumptions }
import ./rules/plan { Plan }
import ./rules/sketches { sketch }

with test_tabs

// The readout and the charts are left out, since they're seen beside the headline.
test "a power comes with the warning exactly when it's for under ten clinics, and no t test" {
  (clinic_count, has_t_test) = (each(2, 9, 10), each(false, true))
  tab = open_tab("/")
  if has_t_test { tab.click("t test") }
  enter(tab, "Clinics", "{clinic_count}")
  tab.click("What to drop")
  wait(1s)
  tab.type("How many to drop", "0")
  tab.click("Share")
  tab.click("Copy a paragraph for the protocol")
  var places = tab.texts(css(".headline")) + tab.texts(css(".drops")) + [tab.copied() else ""]
  tab.click("Layouts")
  places.extend(tab.texts(css("dialog.layouts")))

  warning = "optimistic with only {clinic_count} clinics"
  is_warned = clinic_count < 10 and not has_t_test
  expect places.map(text => text.contains(warning)) == List.filled(4, is_warned)
  expect places[0].contains("Try the t test.") == is_warned
}

test "a clinic that's alone in its month is measured, but doesn't count toward the ten" {
  wedge = List.filled_by(9, row => "{"0".repeat(row + 1)}{"1".repeat(9 - row)}.")
  rows = wedge + ["..........1"]
  design = sketch(rows.map(row => row[..]), sizes: List.filled(10, 30))
  tab = open_plan(Plan { design, assumed: Assumptions {} })
  expect chance(tab) == "73.0%" and figures(tab)[0] == "2,730"
  expect tab.has_text(css(".verdict"), "The figure is optimistic with only 9 clinics.")

  tab.click("Share")
  tab.click("Copy a paragraph for the protocol")
  paragraph = tab.copied() else ""
  expect paragraph.starts_with("The study measures 10 clinics")
  expect paragraph.ends_with("That figure is optimistic with only 9 clinics.")

  tab.click("What to drop")
  wait(1s)
  expect tab.count(css(".marked")) == 25 and tab.name_of(cell(10, 11)).ends_with("crossed out")
  expect tab.texts(css(".outcome dd"))[0] == "73.0% → 72.6%"
  tab.type("How many to drop", "0")
  expect tab.texts(css(".outcome dd"))[2] == "10 of 10"
  expect tab.has_text(css(".drops"), "optimistic with only 9 clinics")

  // The layouts measure all ten together.
  tab.click("Layouts")
  expect not tab.has_text(css("dialog.layouts"), "optimistic")
}
