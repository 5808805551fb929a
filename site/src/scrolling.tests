// A finger that scrolls the page changes nothing, wherever it starts. A mouse's wheel only enters
// her typing.
import test_tabs { BrowserTab, css, open_blank_tab, open_tab, wait }
import ./driving { enter, icc }
import ./reading { cell, chance }

with test_tabs

const drop_count = "How many to drop"

fn open_phone() -> BrowserTab {
  tab = open_blank_tab()
  tab.add_touch_screen()
  tab.resize(390, 800)
  tab.visit("/")
  tab
}

// Moves a finger from the middle of a target, and returns whether that scrolled the page.
fn swipe(tab: BrowserTab, target: Str, right: F64, down: F64) -> ignorable Bool {
  size = tab.bounding_box(target)
  (x, y) = (size.width / 2.0, size.height / 2.0)
  tab.finger_down(target, x, y)
  before = tab.bounding_box(target)
  tab.finger_move(target, x + right, y + down)
  tab.finger_up()
  tab.bounding_box(target).y != before.y
}

test "a swipe up from a slider only scrolls" {
  tab = open_phone()
  for slider in ["ICC slider", "CAC slider"] {
    expect swipe(tab, slider, 0.0, -100.0)
    expect chance(tab) == "86.5%" and tab.is_disabled("Undo")
  }

  tab.tap("What to drop")
  wait(1s)
  expect swipe(tab, drop_count, 0.0, -100.0)
  expect tab.value(drop_count) == "88" and tab.count(css(".marked")) == 88
}

test "a tap or a sideways drag sets a slider, in one step" {
  tab = open_phone()
  tab.tap("ICC slider")
  expect tab.value(icc) == "0.15" and chance(tab) == "74.3%"
  expect not swipe(tab, "ICC slider", 140.0, 0.0)
  expect tab.value(icc) == "0.3"
  for before in ["0.15", "0.05"] {
    tab.tap("Undo")
    expect tab.value(icc) == before and tab.value("ICC slider") == before
  }

  expect tab.is_disabled("Undo")
}

// What's saved, and all that she can see but the readout, which tells of any cell that's touched.
fn state(tab: BrowserTab) -> (Text?, Text) {
  (tab.stored(:local, "plan"), tab.screen().replace(tab.texts(css(".readout"))[0], ""))
}

// The browser scrolls for anything that's steeper than the diagonal.
const swipes = [(0.0, -90.0), (0.0, 90.0), (30.0, -90.0), (-80.0, 90.0), (88.0, -90.0)]

test "no swipe that scrolls changes anything, even with a step to redo and an entry half made" {
  set_time_limit(120s)
  (panel, sliders) = each(
    ("Assumptions", ["ICC slider", "CAC slider"].list()),
    ("What to drop", [drop_count].list()),
  )
  tab = open_phone()
  for months in ["11", "10"] { enter(tab, "Months", months) }
  tab.tap("Undo")
  tab.tap(panel)
  wait(1s)
  expect tab.count(css("[type=range]")) == sliders.size
  tab.type("Months", "1")
  for target in sliders + [cell(11, 6)] {
    for (right, down) in swipes {
      before = state(tab)
      expect swipe(tab, target, right, down)
      expect state(tab) == before
    }
  }

  tab.press("ctrl+z")
  expect tab.value("Months") == "11"
}

test "the mouse's wheel over the field that she's typing in enters what she typed, and no more" {
  tab = open_tab("/")
  tab.type(icc, "0.1")
  tab.scroll_by(icc, 0.0, 100.0)
  expect tab.value(icc) == "0.1" and chance(tab) == "79.5%"
  tab.click("Undo")
  expect chance(tab) == "86.5%" and tab.is_disabled("Undo")
}

test "a swipe on the very diagonal, which may not scroll, is no drag either" {
  tab = open_phone()
  swipe(tab, "ICC slider", 90.0, -90.0)
  expect tab.value("ICC slider") == "0.05" and tab.is_disabled("Undo")
}

test "a drag is one step, even if it starts on the thumb or comes back to it" {
  tab = open_phone()
  tab.tap("ICC slider")
  size = tab.bounding_box("ICC slider")
  tab.finger_down("ICC slider", size.width / 2.0, 12.0)
  for x in [20.0, size.width / 2.0] { tab.finger_move("ICC slider", x, 12.0) }
  tab.finger_up()
  swipe(tab, "ICC slider", 140.0, 0.0)
  expect tab.value(icc) == "0.3"
  swipe(tab, "CAC slider", -140.0, 0.0)
  tab.tap("Undo")
  expect tab.value(icc) == "0.3" and tab.value("CAC slider") == "0.95"
  tab.tap("Undo")
  expect tab.value(icc) == "0.15"
}
