// Typing that hasn't been entered when she presses something else.
import test_tabs { BrowserTab, open_tab }
import ./reading { chance }

with test_tabs

const icc = "Correlation in one month (ICC)"
const carryover = "Share left a month later (CAC)"

// The middle of the thumb stops 8 pixels short of each end.
fn click_slider(tab: BrowserTab, slider: Str, fraction: F64) {
  size = tab.bounding_box(slider)
  tab.point_at(slider, 8.0 + fraction * (size.width - 16.0), size.height / 2.0)
  tab.pointer_down()
  tab.pointer_up()
}

test "a click on a slider comes after what was typed beside it" {
  tab = open_tab("/")
  tab.type(icc, "0.1")
  click_slider(tab, "ICC slider", 0.28 / 0.3)
  expect tab.value(icc) == "0.28" and chance(tab) == "65.2%"
  tab.click("Undo")
  expect tab.value(icc) == "0.1" and chance(tab) == "79.5%"
  tab.click("Undo")
  expect chance(tab) == "86.5%"
  tab.type(carryover, "0.8")
  click_slider(tab, "CAC slider", 0.5)
  expect tab.value(carryover) == "0.5" and chance(tab) == "69.4%"
}
