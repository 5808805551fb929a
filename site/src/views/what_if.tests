import test_tabs { BrowserTab, css, open_tab, wait }
import ../reading { enter, move_up }

with test_tabs

// A chart's plot runs from 38 to 342 across, and from 140 at no power up to 10 at certainty.
fn curve(tab: BrowserTab, chart: Int) -> List<Text> {
  points = tab.attribute(css(".what-if > :nth-child({chart}) .curve"), "points") else ""
  points.words().list().map(point => "{point}")
}

fn dot(tab: BrowserTab, chart: Int) -> Text {
  circle = css(".what-if > :nth-child({chart}) circle")
  "{tab.attribute(circle, "cx") else ""},{tab.attribute(circle, "cy") else ""}"
}

fn ticks(tab: BrowserTab, chart: Int) -> Text {
  tab.texts(css(".what-if > :nth-child({chart}) .tick")).join(" ")
}

test "the charts pass through powers that were worked out separately" {
  tab = open_tab("/")
  wait(1s)

  // No rise has 2.5% power, a rise of 5 points has 40.6%, and one of 9 has 86.5%.
  expect ticks(tab, 1) == "0 5 10 15"
  expect curve(tab, 1)[0] == "38,136.8" and curve(tab, 1)[20] == "139.3,87.2"
  expect dot(tab, 1) == "220.4,27.5"

  // An ICC of 0 has 99.8% power, and one of 0.2 has 70.3%.
  expect ticks(tab, 2) == "0 0.05 0.1 0.15 0.2"
  expect curve(tab, 2).first() == "38,10.2" and curve(tab, 2).last() == "342,48.7"
  expect dot(tab, 2) == "114,27.5"

  // Twice the people, 8,520, have 97.2% power.
  expect ticks(tab, 3) == "0 2,000 4,000 6,000 8,000 10,000"
  expect curve(tab, 3).last() == "297,13.7" and dot(tab, 3) == "167.5,27.5"
}

test "with no estimate there are no charts" {
  tab = open_tab("/")
  wait(1s)
  expect tab.count(css(".what-if svg")) == 3
  enter(tab, "Clinics", "1")
  expect tab.count(css(".what-if svg")) == 0
}

test "the charts stay in range at the ends of what can be entered" {
  tab = open_tab("/")
  enter(tab, "With usual care (%)", "99.9")
  enter(tab, "With new care (%)", "99.9")
  enter(tab, css("#icc"), "0.95")
  enter(tab, css("#common-size"), "1")
  wait(1s)
  expect tab.texts(css(".figures .value"))[3] == "None"
  for chart in 1..=3 { expect not curve(tab, chart).join(" ").contains("NaN") }
  expect ticks(tab, 2) == "0 0.2 0.4 0.6 0.8 1"
}

test "the charts follow a change of assumption" {
  tab = open_tab("/")
  wait(1s)
  tab.type("Between months", "Stays the same")
  wait(1s)

  // An ICC of 0.2 now has 97.9% power.
  expect curve(tab, 2).last() == "342,12.7"
}

test "no chart moves when the clinics are reordered" {
  tab = open_tab("/")
  wait(1s)
  before = [1, 2, 3].map(chart => (curve(tab, chart), dot(tab, chart)))
  move_up(tab, "Glen Street", 6)
  wait(1s)
  expect tab.value(css(".clinics > li:first-child .name")) == "Glen Street"
  expect [1, 2, 3].map(chart => (curve(tab, chart), dot(tab, chart))) == before
}
