import test_tabs { css, open_tab }
import ../driving { enter, move_up }
import ../reading { chance, painting }

with test_tabs

test "the layouts are compared on her own clinics, and picking one can be undone" {
  tab = open_tab("/")
  tab.click("Layouts")
  expect tab.texts(css(".choice .result")) == [
    "86.5% power with 4,260 people",
    "72.8% power with 3,905 people",
    "74.5% power with 1,345 people",
    "79.9% power with 4,260 people",  // It is just short, so it is not rounded up.
    "59.0% power with 4,260 people",
    "32.7% power with 4,260 people",
  ]
  expect tab.count(css(".choice:last-child rect[data-care=new]")) == 6 * 12
  tab.click(css(".choice", showing: "Staircase"))
  expect not tab.is_visible(css(".choice"))
  expect painting(tab, 4) == "..0011......" and chance(tab) == "74.5%"
  expect tab.value("People a month at Fairview") == "45"
  tab.click("Undo")
  expect chance(tab) == "86.5%"
}

// A layout is a new painting, so this is where the rule about reordering stops.
test "a layout gives out its switches by row, so its figures follow the clinics' order" {
  tab = open_tab("/")
  move_up(tab, "Glen Street", 6)
  expect chance(tab) == "86.5%"
  tab.click("Layouts")
  expect tab.texts(css(".choice .result"))[2] == "75.1% power with 1,360 people"
  tab.click(css(".choice", showing: "Staircase"))
  expect painting(tab, 1) == "011........." and chance(tab) == "75.1%"
}

test "a single clinic has no estimate in any layout, and Escape changes nothing" {
  tab = open_tab("/")
  enter(tab, "Clinics", "1")
  tab.click("Layouts")
  expect tab.count(css(".choice"), showing: "No estimate") == 6
  tab.press("escape")
  expect not tab.is_visible(css(".choice")) and painting(tab, 1) == "011111111111"
}

test "a double click on a card paints that layout, and nothing more" {
  tab = open_tab("/")
  tab.click("Layouts")
  card = css(".choice", showing: "Three waves")
  expect tab.bounding_box(card).overlaps(tab.bounding_box(css(".clinics")))
  tab.double_click(card)
  expect painting(tab, 9) == "000000000111" and chance(tab) == "79.9%"
}

test "the close button is beside the heading, at any width" {
  tab = open_tab("/")
  tab.click("Layouts")
  for width in [1280, 800, 360] {
    tab.resize(width, 700)
    (heading, close) = (tab.bounding_box(css("dialog h2")), tab.bounding_box("Close"))
    expect close.y < heading.y + heading.height and close.x >= heading.x + heading.width
  }
}
