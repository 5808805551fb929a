// A press on a cell hands in whatever was being typed, and that may reshape the grid under it.
import test_tabs { BrowserTab, css, open_tab }
import ./driving { enter }
import ./reading { cell, painting }

with test_tabs

const entries: List<(Text, Text)> = [
  ("Clinics", "3"),
  ("Clinics", "14"),
  ("Months", "4"),
  ("Months", "24"),
  ("People a month at Harbor", "7"),
]

fn grid(tab: BrowserTab) -> List<Text> {
  List.filled_by(tab.count(css(".clinics > li")), row => painting(tab, row + 1))
}

test "a click changes no cell but its own, and what's then shown is what's saved" {
  set_time_limit(120s)
  (field, text) = each(entries)
  (row, month) = each((2, 3), (6, 8))
  unclicked = open_tab("/", browser: "unclicked")
  enter(unclicked, field, text)

  // A hand moves a little during a click, and then goes on over the grid.
  tab = open_tab("/")
  tab.click("Unmeasured")
  tab.type(field, text)
  (page, pressed) = (tab.bounding_box(css(".page")), tab.bounding_box(cell(row, month)))
  tab.point_at(cell(row, month), 10.0, 10.0)
  tab.pointer_down()
  tab.point_at(css(".page"), pressed.x - page.x + 11.0, pressed.y - page.y + 10.0)
  tab.pointer_up()
  tab.hover(cell(1, 1))

  shown = grid(tab)
  for at, wanted in grid(unclicked) {
    for column in 0..wanted.size {
      expect (at + 1, column + 1) == (row, month) or shown[at][column] == wanted[column]
    }
  }

  tab.reload()
  expect grid(tab) == shown and tab.value(field) == text
}
