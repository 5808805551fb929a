import test_tabs { css, open_tab, wait }
import ./reading { cell, enter }

with test_tabs

// The readout and the charts are left out, since they're seen beside the headline.
test "a power comes with the warning exactly when it's for fewer than ten clinics" {
  clinic_count = each(2, 9, 10)
  tab = open_tab("/")
  enter(tab, "Clinics", "{clinic_count}")
  tab.click("What to drop")
  wait(1s)
  tab.type("How many to drop", "0")
  tab.click("Share")
  tab.click("Copy a paragraph for the protocol")
  var places = tab.texts(css(".headline")) + tab.texts(css(".drops")) + [tab.copied() else ""]
  tab.click("Layouts")
  places.extend(tab.texts(css("dialog.layouts")))

  warning = "optimistic with only {clinic_count} clinics"
  expect places.map(text => text.contains(warning)) == List.filled(4, clinic_count < 10)
}
