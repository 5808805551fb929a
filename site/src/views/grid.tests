import test_tabs { BrowserTab, css, open_tab }
import ../driving { enter }
import ../reading { cell, chance, figures, painting, shares }

with test_tabs

fn name_in(tab: BrowserTab, row: Int) -> Text {
  tab.value(css(".clinics > li:nth-child({row}) .name"))
}

test "a clinic's group size changes its total and the chance" {
  tab = open_tab("/")
  enter(tab, "People a month at Alder Road", "100")
  expect tab.texts(css(".clinic .total"))[0] == "1,200"
  expect figures(tab)[0] == "5,040" and chance(tab) == "89.0%"
  for text in ["0", "2.5", "10001", ""] {
    tab.type("People a month at Alder Road", text)
    tab.press("tab")
    expect figures(tab)[0] == "5,040"
  }
}

test "one group size can be given to every clinic" {
  tab = open_tab("/")
  everywhere = css("#common-size")
  expect tab.value(everywhere) == ""
  enter(tab, everywhere, "20")
  expect figures(tab)[0] == "2,640" and chance(tab) == "73.6%"
  expect tab.value("People a month at Kingsway") == "20" and tab.value(everywhere) == "20"
}

test "a clinic can be renamed, but not to nothing, and typing chooses no brush" {
  tab = open_tab("/")
  enter(tab, "Name of Harbor", " Luxor ")
  enter(tab, "Name of Luxor", "  ")
  expect name_in(tab, 8) == "Luxor"
  expect tab.attribute("New care", "aria-pressed") == "true"
}

test "clinics are removed and added, down to one and up to forty" {
  tab = open_tab("/")
  tab.click("Remove Alder Road")
  expect name_in(tab, 1) == "Birchwood" and chance(tab) == "82.2%"
  tab.click("Undo")
  tab.click("Add a clinic")
  expect name_in(tab, 12) == "Clinic 12" and chance(tab) == "89.5%"
  enter(tab, "Clinics", "40")
  expect tab.is_disabled("Add a clinic") and figures(tab)[1] == "480"
  enter(tab, "Clinics", "1")
  expect tab.is_disabled("Remove Alder Road") and tab.is_disabled("Remove the last clinic")
  expect chance(tab) == ""
}

test "months are added and removed, and the Tab key still finds a cell" {
  tab = open_tab("/")
  tab.click("Add a month")
  expect painting(tab, 11) == "0000000000011" and chance(tab) == "87.5%"
  tab.focus(cell(11, 13))
  enter(tab, "Months", "6")
  expect painting(tab, 3) == "000111" and chance(tab) == "57.1%"
  expect tab.attribute(cell(11, 6), "tabindex") == "0"
}

test "a clinic that's moved takes its cells along, and no figure changes" {
  tab = open_tab("/")
  before = (chance(tab), figures(tab), shares(tab, 1))
  tab.press_in("Move Alder Road", "space")
  for key in ["down", "down", "space"] { tab.press(key) }
  expect [1, 2, 3].map(row => name_in(tab, row)) == ["Birchwood", "Castle Hill", "Alder Road"]
  expect (chance(tab), figures(tab), shares(tab, 3)) == before

  // The brush finds the clinic in its new row.
  tab.click("Alder Road, month 1: Usual care")
  expect painting(tab, 3) == "111111111111" and painting(tab, 1) == "001111111111"
}
