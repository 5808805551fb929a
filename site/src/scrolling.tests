// A finger that scrolls the page changes nothing, wherever it starts.
import test_tabs { BrowserTab, css, open_blank_tab, wait }
import ./reading { chance }

with test_tabs

const icc = "Correlation in one month (ICC)"
const drop_count = "How many to drop"

fn open_phone() -> BrowserTab {
  tab = open_blank_tab()
  tab.add_touch_screen()
  tab.resize(390, 800)
  tab.visit("/")
  tab
}

// Moves a finger from the middle of a slider, and returns whether that scrolled the page.
fn swipe(tab: BrowserTab, slider: Str, right: F64, down: F64) -> ignorable Bool {
  size = tab.bounding_box(slider)
  (x, y) = (size.width / 2.0, size.height / 2.0)
  tab.finger_down(slider, x, y)
  before = tab.bounding_box(slider)
  tab.finger_move(slider, x + right, y + down)
  tab.finger_up()
  tab.bounding_box(slider).y != before.y
}

test "a swipe up from a slider only scrolls" {
  tab = open_phone()
  for slider in ["ICC slider", "CAC slider"] {
    expect swipe(tab, slider, 0.0, -100.0)
    expect chance(tab) == "86.5%" and tab.is_disabled("Undo")
  }

  tab.tap("What to drop")
  wait(1s)
  expect swipe(tab, drop_count, 0.0, -100.0)
  expect tab.value(drop_count) == "88" and tab.count(css(".marked")) == 88
}

test "a tap or a sideways drag sets a slider, in one step" {
  tab = open_phone()
  tab.tap("ICC slider")
  expect tab.value(icc) == "0.15" and chance(tab) == "74.3%"
  expect not swipe(tab, "ICC slider", 140.0, 0.0)
  expect tab.value(icc) == "0.3"
  for before in ["0.15", "0.05"] {
    tab.tap("Undo")
    expect tab.value(icc) == before and tab.value("ICC slider") == before
  }

  expect tab.is_disabled("Undo")
}
