// Undo and Redo by their keys, from inside a field.
import test_tabs { css, open_tab }
import ./reading { chance, enter }

with test_tabs

const icc = "Correlation in one month (ICC)"

test "the keys undo and redo an entry in Months or Clinics, with the cells that it took" {
  tab = open_tab("/")
  enter(tab, "Months", "6")
  expect chance(tab) == "57.1%"
  for (key, months, power) in [
    ("ctrl+z", "12", "86.5%"),
    ("ctrl+shift+z", "6", "57.1%"),
    ("ctrl+z", "12", "86.5%"),
  ] {
    tab.press(key)
    expect tab.value("Months") == months and chance(tab) == power
  }

  tab.press("tab")
  tab.reload()
  expect chance(tab) == "86.5%" and tab.is_disabled("Start over")
  enter(tab, "Clinics", "8")
  for key in ["ctrl+z", "tab"] { tab.press(key) }
  expect chance(tab) == "86.5%"
  for name in ["Ivy Lane", "Juniper", "Kingsway"] { expect tab.value("Name of {name}") == name }
}

test "the keys go back through every kind of step, and take back typing by itself" {
  tab = open_tab("/")
  enter(tab, "Months", "18")
  tab.click("Layouts")
  tab.click(css(".choice", showing: "Stepped wedge"))
  expect chance(tab) == "91.6%"
  enter(tab, icc, "0.1")
  expect chance(tab) == "84.0%"
  tab.press("ctrl+z")
  expect tab.value(icc) == "0.05" and chance(tab) == "91.6%"
  tab.press("ctrl+z")
  expect chance(tab) == "88.2%" and tab.is_focused(icc)
  tab.press("tab")
  expect tab.value("Months") == "18" and chance(tab) == "88.2%"
  tab.type(icc, "0.2")
  for key in ["ctrl+z", "tab"] { tab.press(key) }
  expect tab.value(icc) == "0.05" and tab.value("Months") == "18" and chance(tab) == "88.2%"
}
