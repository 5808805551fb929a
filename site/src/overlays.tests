// Dialogs lie over the grid, so the second half of a double press on one can land on a cell.
import test_tabs { BrowserTab, css, open_tab, wait }
import ./reading { cell }
import ./rules/plan

with test_tabs

type Overlay = first_card | last_row_card | keep_mine | open_it | earlier_plan

// Opens the dialog, and returns the control that closes it.
fn show(tab: BrowserTab, overlay: Overlay) -> Text {
  var linked = plan.example()
  linked.assumed.new_rate = 36.0
  if overlay is :keep_mine | :open_it {
    tab.visit("/#plan={linked.code()}")
  } else if overlay == :earlier_plan {
    tab.click("Start over")
    tab.click("Earlier plans")
  } else {
    tab.click("Layouts")
  }

  match overlay {
    :first_card => css(".choice", showing: "Stepped wedge")
    :last_row_card => css(".choice", showing: "Three waves")
    :keep_mine => "Keep mine"
    :open_it => "Open it"
    :earlier_plan => css(".entry")
  }
}

fn press_at(tab: BrowserTab, target: Str, x: F64, y: F64, by_finger: Bool) {
  box = tab.bounding_box(target)
  if by_finger {
    tab.finger_down(target, x - box.x, y - box.y)
    tab.finger_up()
  } else {
    tab.point_at(target, x - box.x, y - box.y)
    tab.pointer_down()
    tab.pointer_up()
  }
}

test "a double press on a dialog does what one press does, and a later press paints" {
  set_time_limit(120s)
  (overlay, by_finger) = (each(Overlay.all), each(false, true))
  tab = open_tab("/")
  tab.click("Unmeasured")
  tab.click(cell(1, 1))
  cells = tab.bounding_boxes(css(".cell"))
  control = show(tab, overlay)
  wait(1s)

  // This point is on the control, and on a cell that's under it.
  box = tab.bounding_box(control)
  (x, y) = cells
      .map(under => (under.x + under.width / 2.0, under.y + under.height / 2.0))
      .first_where(((x, y)) => box.x < x < box.x + box.width and box.y < y < box.y + box.height)
    else panic("the control is over the grid")

  press_at(tab, control, x, y, by_finger)
  unmeasured = css(".cell.unmeasured")
  after_one = tab.count(unmeasured)
  wait(200ms)
  press_at(tab, css(".page"), x + 3.0, y + 2.0, by_finger)
  expect tab.count(unmeasured) == after_one
  wait(1s)
  press_at(tab, css(".page"), x, y, by_finger)
  expect tab.count(unmeasured) == after_one + 1
}
