import test_tabs { BrowserTab, css, open_tab }
import ./driving { open_plan }
import ./reading { cell, chance, figures, marks, painting, readout, shares }
import ./rules/assumptions { Assumptions }
import ./rules/plan { Plan }
import ./rules/sketches { sketch }

with test_tabs

fn hold_stroke(tab: BrowserTab, from: Str, to: Str) {
  tab.hover(from)
  tab.pointer_down()
  tab.point_at(to, 5.0, 5.0)
}

test "a click paints one cell, and can be undone and redone" {
  tab = open_tab("/")
  expect tab.is_disabled("Undo")
  tab.click("Unmeasured")
  tab.click(cell(11, 12))
  expect painting(tab, 11) == "00000000000." and chance(tab) == "84.7%"
  expect figures(tab)[..2] == ["4,220", "131"]
  expect shares(tab, 11).words().list().size == 11
  tab.click("Undo")
  expect chance(tab) == "86.5%" and tab.is_disabled("Undo")
  tab.press("ctrl+shift+z")
  expect chance(tab) == "84.7%"
}

test "Undo goes back 200 steps, and no further" {
  set_time_limit(120s)
  tab = open_plan(Plan { design: sketch(["0"], sizes: [1]), assumed: Assumptions {} })
  tab.focus("People a month at Clinic 1")
  for _ in 0..201 { tab.press("up") }
  expect figures(tab)[0] == "202"
  tab.focus(cell(1, 1))
  for _ in 0..201 { tab.press("ctrl+z") }
  expect figures(tab)[0] == "2" and tab.is_disabled("Undo")
}

test "painting a cell as it already is leaves nothing to undo" {
  tab = open_tab("/")
  tab.click(cell(1, 12))
  expect tab.is_disabled("Undo")
}

test "a drag shows its block as it goes, and is one step" {
  tab = open_tab("/")
  tab.press("x")
  hold_stroke(tab, cell(2, 9), cell(4, 2))
  expect painting(tab, 4) == "0........111"
  tab.point_at(cell(3, 7), 5.0, 5.0)
  tab.pointer_up()
  expect [1, 2, 3, 4].map(row => painting(tab, row))
    == ["011111111111", "001111...111", "000111...111", "000011111111"]
  tab.click("Undo")
  expect chance(tab) == "86.5%" and tab.is_disabled("Undo")
}

test "a brush that's chosen in the middle of a drag paints the whole stroke, as one step" {
  tab = open_tab("/")
  hold_stroke(tab, cell(5, 1), cell(5, 3))
  expect chance(tab) == "89.8%"
  tab.press("x")
  tab.pointer_up()
  expect marks(tab, 5) == "uuu001111111"
  expect chance(tab) == "86.4%" and figures(tab)[..2] == ["4,170", "129"]
  tab.click("Undo")
  expect chance(tab) == "86.5%" and tab.is_disabled("Undo")
}

test "a drag that leaves the grid stops at its edge" {
  tab = open_tab("/")
  hold_stroke(tab, cell(2, 2), css("h1"))
  tab.pointer_up()
  expect painting(tab, 1) == "111111111111" and painting(tab, 2) == "111111111111"
}

test "Escape or Undo gives up a stroke, however the pointer goes on" {
  for key in ["escape", "ctrl+z"] {
    tab = open_tab("/", browser: key)
    hold_stroke(tab, cell(5, 1), cell(8, 3))
    expect chance(tab) != "86.5%"
    tab.press(key)
    tab.point_at(cell(9, 4), 5.0, 5.0)
    tab.pointer_up()
    expect chance(tab) == "86.5%" and tab.is_disabled("Undo")
  }
}

test "a finger paints, and an interrupted touch or a right click doesn't" {
  tab = open_tab("/")
  tab.finger_down(cell(5, 1), 5.0, 5.0)
  tab.finger_move(cell(5, 4), 5.0, 5.0)
  expect painting(tab, 5) == "111101111111"
  tab.cancel_touch()
  tab.right_click(cell(5, 1))
  expect painting(tab, 5) == "000001111111"
  tab.tap(cell(5, 2))
  expect painting(tab, 5) == "010001111111"
}

test "the keys paint a cell or a block, and leaving gives up the block" {
  tab = open_tab("/")
  tab.press_in(cell(1, 1), "down")
  tab.press("space")
  expect painting(tab, 2) == "101111111111"
  for key in ["x", "shift+right", "shift+down", "enter"] { tab.press(key) }
  expect painting(tab, 2) == "..1111111111" and painting(tab, 3) == "..0111111111"
  tab.press("shift+end")
  expect painting(tab, 3) == "............"
  tab.focus("Rollout")
  expect painting(tab, 3) == "..0111111111"
}

test "if every clinic switches at once, the page says why there's no estimate" {
  tab = open_tab("/")
  before = tab.bounding_box(cell(1, 1))
  tab.click("Rollout")
  tab.drag(cell(1, 7), cell(11, 7))
  expect tab.is_visible("No estimate: the treatment can't be separated from the calendar month.")
  expect tab.has_text(css(".advice"), "No month has both kinds of care.")
  expect chance(tab) == "" and shares(tab, 1) == ""
  expect figures(tab) == ["4,260", "132", "—", "—"]
  expect tab.bounding_box(cell(1, 1)) == before
  tab.drag(cell(1, 2), cell(11, 12))
  expect chance(tab) == "86.5%"
}

test "with only usual care, or with nothing measured, the page says what to paint" {
  tab = open_tab("/")
  tab.click("Usual care")
  tab.drag(cell(1, 1), cell(11, 12))
  expect tab.has_text(css(".headline"), "No estimate") and chance(tab) == ""
  expect tab.texts(css(".headline .advice"))
    == ["Nobody is measured under new care. Paint some in a month that has usual care."]
  tab.hover(cell(1, 1))
  expect readout(tab) == "Alder Road, month 1: 35 people with usual care."
  expect tab.texts(css(".what-if"))
    == ["Charts of power appear here once the design has an estimate."]

  tab.click("Unmeasured")
  tab.drag(cell(1, 1), cell(11, 12))
  expect figures(tab)[0] == "0"
  expect tab.texts(css(".headline .advice"))
    == ["Nothing is measured. Paint usual care and new care in the same month."]
}

test "a stroke ends if another tab removes its clinic, and the keys still work" {
  (tab, other) = (open_tab("/"), open_tab("/"))
  hold_stroke(tab, cell(11, 1), cell(9, 2))
  other.click("Remove Kingsway")
  tab.pointer_up()
  expect painting(tab, 10) == "000000000011"
  tab.press_in(cell(1, 1), "down")
  tab.press("space")
  expect painting(tab, 2) == "101111111111"
}

test "going to another window gives up a stroke" {
  tab = open_tab("/")
  hold_stroke(tab, cell(5, 1), cell(5, 3))
  tab.hide()
  tab.show()
  tab.pointer_up()
  expect painting(tab, 5) == "000001111111"
}
