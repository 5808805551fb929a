import test_tabs { css, open_tab, wait }
import ./reading { cell, enter, figures }

test "the largest study can be painted, ranked and trimmed" with test_tabs {
  set_time_limit(120s)
  tab = open_tab("/")
  enter(tab, "Clinics", "40")
  enter(tab, "Months", "36")
  enter(tab, css("#common-size"), "10000")
  tab.click("Rollout")
  tab.press_in(cell(1, 2), "shift+ctrl+end")
  tab.press("enter")
  expect figures(tab)[..2] == ["14,400,000", "1,440"]
  tab.click("Unmeasured")
  tab.click(cell(20, 3))
  expect figures(tab)[..2] == ["14,390,000", "1,439"]
  tab.click("What to drop")
  wait(1s)
  tab.click(css(".drops .primary"))
  expect tab.is_visible(
    "Meets the target of 80% power. The figure is optimistic with only 6 clinics."
  )
}
