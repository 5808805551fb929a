// Typing that hasn't been entered when she presses a slider or a cell. The press hands it in first,
// and that may reshape the grid under the pointer.
import test_tabs { BrowserTab, css, open_tab }
import ./driving { carryover, enter, icc, months_to_full }
import ./reading { cell, chance, if_ignored, marks, painting }

with test_tabs

// The middle of the thumb stops 8 pixels short of each end.
fn click_slider(tab: BrowserTab, slider: Str, fraction: F64) {
  size = tab.bounding_box(slider)
  tab.point_at(slider, 8.0 + fraction * (size.width - 16.0), size.height / 2.0)
  tab.pointer_down()
  tab.pointer_up()
}

test "a click on a slider comes after what was typed beside it" {
  tab = open_tab("/")
  tab.type(icc, "0.1")
  click_slider(tab, "ICC slider", 0.28 / 0.3)
  expect tab.value(icc) == "0.28" and chance(tab) == "65.2%"
  tab.click("Undo")
  expect tab.value(icc) == "0.1" and chance(tab) == "79.5%"
  tab.click("Undo")
  expect chance(tab) == "86.5%"
  tab.type(carryover, "0.8")
  click_slider(tab, "CAC slider", 0.5)
  expect tab.value(carryover) == "0.5" and chance(tab) == "69.4%"
}

type Press = click | tap | finger_drag

fn press(tab: BrowserTab, target: Str, how: Press) {
  match how {
    :click => tab.click(target)
    :tap => tab.tap(target)
    :finger_drag => {
      tab.finger_down(target, 10.0, 10.0)
      tab.finger_move(target, 70.0, 10.0)
      tab.finger_up()
    }
  }
}

// The saved plan once she has left the field, and then each one that Undo goes back to.
fn trail(tab: BrowserTab) -> List<Text?> {
  tab.focus("Layouts")
  var plans: List<Text?> = [tab.stored(:local, "plan")]
  while tab.is_enabled("Undo") {
    tab.click("Undo")
    plans.push(tab.stored(:local, "plan"))
  }

  plans
}

test "a press does the same whether or not she pressed Enter first" {
  set_time_limit(120s)
  (target, how) = (each("ICC slider", "CAC slider", cell(5, 1)), each(Press.all))
  trails = [true, false].map(is_entered => {
    tab = open_tab("/", browser: "{is_entered}")
    for (field, text) in [(icc, "0.1"), (carryover, "0.8")] {
      tab.type(field, text)
      if is_entered { tab.press("enter") }
      press(tab, target, how)
    }

    trail(tab)
  })

  expect trails[0].size >= 4 and trails[1] == trails[0]
}

test "an entry is kept when the next thing is a stroke" {
  tab = open_tab("/")
  tab.type(icc, "0.1")
  tab.click(cell(5, 1))
  expect painting(tab, 5) == "100001111111"
  tab.click("Undo")
  expect chance(tab) == "79.5%"
}

test "a press on a clinic that a typed number removes leaves no stroke behind" {
  tab = open_tab("/")
  tab.type("Clinics", "5")
  tab.hover(cell(9, 2))
  tab.pointer_down()
  tab.pointer_up()
  tab.hover(cell(3, 1))
  expect painting(tab, 3) == "000111111111" and chance(tab) == "38.9%"
}

// A hand moves a little during a click, so the stroke would spread if the grid had moved.
fn click_unsteadily(tab: BrowserTab, target: Str) {
  (page, pressed) = (tab.bounding_box(css(".page")), tab.bounding_box(target))
  tab.point_at(target, 10.0, 10.0)
  tab.pointer_down()
  tab.point_at(css(".page"), pressed.x - page.x + 11.0, pressed.y - page.y + 10.0)
  tab.pointer_up()
}

test "a build-up that's handed in by a press doesn't move the grid under it" {
  tab = open_tab("/")
  tab.type(months_to_full, "3")
  click_unsteadily(tab, cell(5, 1))
  expect [4, 5].map(row => marks(tab, row)) == ["000011111111", "100001111111"]
  expect if_ignored(tab).starts_with("would find")
}

const entries: List<(Text, Text)> = [
  ("Clinics", "3"),
  ("Clinics", "14"),
  ("Months", "4"),
  ("Months", "24"),
  ("People a month at Harbor", "7"),
]

fn grid(tab: BrowserTab) -> List<Text> {
  List.filled_by(tab.count(css(".clinics > li")), row => painting(tab, row + 1))
}

test "a click changes no cell but its own, and what's then shown is what's saved" {
  set_time_limit(120s)
  (field, text) = each(entries)
  (row, month) = each((2, 3), (6, 8))
  unclicked = open_tab("/", browser: "unclicked")
  enter(unclicked, field, text)

  tab = open_tab("/")
  tab.click("Unmeasured")
  tab.type(field, text)
  click_unsteadily(tab, cell(row, month))

  // The hand goes on over the grid.
  tab.hover(cell(1, 1))

  shown = grid(tab)
  for at, wanted in grid(unclicked) {
    for column in 0..wanted.size {
      expect (at + 1, column + 1) == (row, month) or shown[at][column] == wanted[column]
    }
  }

  tab.reload()
  expect grid(tab) == shown and tab.value(field) == text
}
