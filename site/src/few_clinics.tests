import test_tabs { css, open_tab }
import ./driving { enter, open_drops, open_plan, shared_paragraph }
import ./reading { cell, chance, figures, outcome }
import ./rules/examples { with_lone_clinic }

with test_tabs

// The readout and the charts are left out, since they're seen beside the headline.
test "a power comes with the warning exactly when it's for under ten clinics, and no t test" {
  (clinic_count, has_t_test) = (each(2, 9, 10), each(false, true))
  tab = open_tab("/")
  if has_t_test { tab.click("t test") }
  enter(tab, "Clinics", "{clinic_count}")
  open_drops(tab)
  tab.type("How many to drop", "0")
  var places = tab.texts(css(".headline")) + tab.texts(css(".drops")) + [shared_paragraph(tab)]
  tab.click("Layouts")
  places.extend(tab.texts(css("dialog.layouts")))

  warning = "optimistic with only {clinic_count} clinics"
  is_warned = clinic_count < 10 and not has_t_test
  expect places.map(text => text.contains(warning)) == List.filled(4, is_warned)
  expect places[0].contains("Try the t test.") == is_warned
}

test "a clinic that's alone in its month is measured, but doesn't count toward the ten" {
  tab = open_plan(with_lone_clinic())
  expect chance(tab) == "73.0%" and figures(tab)[0] == "2,730"
  expect tab.has_text(css(".verdict"), "The figure is optimistic with only 9 clinics.")

  paragraph = shared_paragraph(tab)
  expect paragraph.starts_with("The study measures 10 clinics")
  expect paragraph.ends_with("That figure is optimistic with only 9 clinics.")

  open_drops(tab)
  expect tab.count(css(".marked")) == 25 and tab.name_of(cell(10, 11)).ends_with("crossed out")
  expect outcome(tab)[0] == "73.0% → 72.6%"
  tab.type("How many to drop", "0")
  expect outcome(tab)[2] == "10 of 10"
  expect tab.has_text(css(".drops"), "optimistic with only 9 clinics")

  // The layouts measure all ten together.
  tab.click("Layouts")
  expect not tab.has_text(css("dialog.layouts"), "optimistic")
}
