import test_tabs { css, open_tab }
import ../driving { carryover, icc, months_to_full }

with test_tabs

// A field whose type was wider than its limits would hand these to the plan, which would panic.
test "each number field refuses an entry that's just outside its limits, and gives the limit" {
  set_time_limit(120s)
  tab = open_tab("/")
  for (field, below, least, most, above) in [
    ("Clinics", "0", "1", "40", "41"),
    ("Months", "0", "1", "36", "37"),
    ("People a month at Harbor", "0", "1", "10000", "10001"),
    (css("#common-size"), "0", "1", "10000", "10001"),
    (months_to_full, "0", "1", "12", "13"),
    (icc, "-0.01", "0", "0.95", "0.96"),
    (carryover, "-0.01", "0", "1", "1.01"),
    ("With usual care (%)", "0.09", "0.1", "99.9", "99.91"),
    ("With new care (%)", "0.09", "0.1", "99.9", "99.91"),
    ("Difference in means", "0.0009", "0.001", "1000000", "1000001"),
    ("Standard deviation", "0.0009", "0.001", "1000000", "1000001"),
  ] {
    if not tab.is_visible(field) { tab.click("An average") }
    before = (tab.value(field), tab.stored(:local, "plan"))
    for (text, reason) in [
      (below, "greater than or equal to {least}."),
      (above, "less than or equal to {most}."),
    ] {
      tab.type(field, text)
      tab.press("tab")
      expect (tab.value(field), tab.stored(:local, "plan")) == before
      expect tab.has_text(css("#notices"), reason)
    }
  }
}
