import test_tabs { css, open_tab }
import ../driving { enter, months_to_full }
import ../reading { cell, readout }

with test_tabs

test "the cell under the pointer is explained" {
  tab = open_tab("/")
  tab.hover(cell(11, 12))
  expect readout(tab)
    == "Kingsway, month 12: 40 people with new care. Without them, 5.1% of the information is lost and the power is 84.7%."
  tab.click("Unmeasured")
  expect readout(tab).starts_with("Click or drag to paint.")
  tab.click(cell(11, 12))
  expect readout(tab) == "Kingsway, month 12: unmeasured new care. It adds no people and no data."
  tab.click(cell(11, 11))
  expect readout(tab).starts_with("Kingsway, month 11: unmeasured usual care.")
}

test "a cell that the estimate can't do without says so" {
  tab = open_tab("/")
  enter(tab, "Clinics", "2")
  tab.focus(cell(2, 2))
  expect readout(tab)
    == "Birchwood, month 2: 25 people with usual care. Without them there would be no estimate."
}

// With 36 months the cells are too narrow for their numbers, so only the readout has them.
test "in a tall grid, the readout and the cell that it explains are both in sight" {
  set_time_limit(120s)
  tab = open_tab("/")
  enter(tab, "Clinics", "30")
  enter(tab, "Months", "36")
  for width in [1280, 800, 360] {
    tab.resize(width, 700)
    tab.focus(cell(1, 1))
    var row = 1
    for (key, rows) in [("down", 1), ("pagedown", 10), ("down", 1), ("pagedown", 10), ("down", 1)] {
      tab.press(key)
      row += rows
      (line, focused) = (tab.bounding_box(css(".readout")), tab.bounding_box(cell(row, 1)))
      expect line.y + line.height <= 701.0
      expect 0.0 <= focused.y and focused.y + focused.height <= line.y + 1.0
    }
  }
}

test "the readout keeps its height, so nothing moves as the pointer does" {
  tab = open_tab("/")
  enter(tab, months_to_full, "12")
  enter(tab, css("#common-size"), "10000")
  for width in [1344, 1248, 992, 800, 528, 480, 360] {
    tab.resize(width, 700)
    tab.hover(css("h1"))
    idle = tab.bounding_box(css(".readout")).height
    tab.hover(cell(1, 12))
    expect readout(tab).contains("month 11 of 12")
    expect tab.bounding_box(css(".readout")).height.is_near(idle, 0.5)
  }
}
