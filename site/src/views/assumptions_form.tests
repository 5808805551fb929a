import test_tabs { css, open_tab }
import ../driving { carryover, enter, icc }
import ../reading { chance, figures }

with test_tabs

test "a smaller rise falls short, and a fall counts as an improvement too" {
  tab = open_tab("/")
  enter(tab, "With new care (%)", "36")
  expect chance(tab) == "54.0%" and tab.is_visible("Falls short of the target of 80% power")
  enter(tab, "With new care (%)", "22")
  expect chance(tab) == "83.9%" and tab.is_visible("chance of detecting a fall from 30% to 22%")
  enter(tab, "With usual care (%)", "22")
  expect chance(tab) == "2.5%" and tab.has_text(css(".claim"), "false alarm")
}

test "an average has its own numbers, and the rates are kept meanwhile" {
  tab = open_tab("/")
  tab.click("An average")
  expect chance(tab) == "89.6%" and figures(tab)[2..] == ["0.621", "1.74"]
  enter(tab, "Difference in means", "3")
  enter(tab, "Standard deviation", "20")
  expect chance(tab) == "67.6%" and tab.is_visible("chance of detecting a difference of 3 (SD 20)")
  tab.click("A yes-or-no rate")
  expect chance(tab) == "86.5%"
}

test "each kind of likeness gives its own chance" {
  tab = open_tab("/")
  tab.type("Between months", "Drops once")
  expect chance(tab) == "94.7%"
  enter(tab, carryover, "0.5")
  expect chance(tab) == "81.0%"
  tab.type("Between months", "Stays the same")
  expect chance(tab) == "96.1%" and not tab.is_visible(carryover)
}

test "the level and the target are used" {
  tab = open_tab("/")
  tab.type("Target power", "90%")
  expect figures(tab)[3] == "9.54 points"
    and tab.is_visible("Falls short of the target of 90% power")
  tab.type("Two-sided level", "1%")
  expect chance(tab) == "68.7%" and tab.is_visible("99% interval ±7.57")
}

test "an entry that's out of range or blank changes nothing, and the field goes back" {
  tab = open_tab("/")
  for text in ["", "-0.1", "5"] {
    tab.type(icc, text)
    tab.press("tab")
    expect chance(tab) == "86.5%" and tab.value(icc) == "0.05"
  }

  expect tab.has_text(css("body"), "less than or equal to 0.95")
  expect tab.is_disabled("Undo")
}

test "each drag of a slider is one step" {
  tab = open_tab("/")
  tab.point_at("ICC slider", 60.0, 8.0)
  tab.pointer_down()
  for x in [90.0, 120.0] { tab.point_at("ICC slider", x, 8.0) }
  tab.pointer_up()
  dragged = tab.value(icc)
  tab.type("ICC slider", "0.1")
  expect chance(tab) == "79.5%"
  tab.click("Undo")
  expect tab.value(icc) == dragged and dragged != "0.05"
  tab.click("Undo")
  expect tab.value(icc) == "0.05" and tab.is_disabled("Undo")
}

test "each arrow key on a slider is a step of its own" {
  tab = open_tab("/")
  tab.focus("ICC slider")
  for _ in 0..3 { tab.press("right") }
  expect tab.value(icc) == "0.053" and chance(tab) == "86.0%"
  tab.press("ctrl+z")
  expect tab.value(icc) == "0.052" and chance(tab) == "86.2%"
}

test "with equal rates, the false alarms in both directions add up to the test's level" {
  tab = open_tab("/")
  enter(tab, "With new care (%)", "30")
  for (level, half) in [("10%", "5.0%"), ("5%", "2.5%"), ("1%", "0.5%")] {
    tab.type("Two-sided level", level)
    expect chance(tab) == half and tab.has_text(css(".claim"), "false alarm in each direction")
  }
}
