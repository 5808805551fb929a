// Typing that hasn't been entered when she presses something else.
import test_tabs { BrowserTab, open_tab }
import ./driving { carryover, icc }
import ./reading { cell, chance }

with test_tabs

// The middle of the thumb stops 8 pixels short of each end.
fn click_slider(tab: BrowserTab, slider: Str, fraction: F64) {
  size = tab.bounding_box(slider)
  tab.point_at(slider, 8.0 + fraction * (size.width - 16.0), size.height / 2.0)
  tab.pointer_down()
  tab.pointer_up()
}

test "a click on a slider comes after what was typed beside it" {
  tab = open_tab("/")
  tab.type(icc, "0.1")
  click_slider(tab, "ICC slider", 0.28 / 0.3)
  expect tab.value(icc) == "0.28" and chance(tab) == "65.2%"
  tab.click("Undo")
  expect tab.value(icc) == "0.1" and chance(tab) == "79.5%"
  tab.click("Undo")
  expect chance(tab) == "86.5%"
  tab.type(carryover, "0.8")
  click_slider(tab, "CAC slider", 0.5)
  expect tab.value(carryover) == "0.5" and chance(tab) == "69.4%"
}

type Press = click | tap | finger_drag

fn press(tab: BrowserTab, target: Str, how: Press) {
  match how {
    :click => tab.click(target)
    :tap => tab.tap(target)
    :finger_drag => {
      tab.finger_down(target, 10.0, 10.0)
      tab.finger_move(target, 70.0, 10.0)
      tab.finger_up()
    }
  }
}

// The saved plan once she has left the field, and then each one that Undo goes back to.
fn trail(tab: BrowserTab) -> List<Text?> {
  tab.focus("Layouts")
  var plans: List<Text?> = [tab.stored(:local, "plan")]
  while tab.is_enabled("Undo") {
    tab.click("Undo")
    plans.push(tab.stored(:local, "plan"))
  }

  plans
}

test "a press does the same whether or not she pressed Enter first" {
  set_time_limit(120s)
  (target, how) = (each("ICC slider", "CAC slider", cell(5, 1)), each(Press.all))
  trails = [true, false].map(is_entered => {
    tab = open_tab("/", browser: "{is_entered}")
    for (field, text) in [(icc, "0.1"), (carryover, "0.8")] {
      tab.type(field, text)
      if is_entered { tab.press("enter") }
      press(tab, target, how)
    }

    trail(tab)
  })

  expect trails[0].size >= 4 and trails[1] == trails[0]
}
