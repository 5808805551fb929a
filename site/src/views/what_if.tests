import test_tabs { BrowserTab, css, open_tab, wait }
import ../driving { enter, icc, months_to_full, move_up, open_plan }
import ../rules/examples { late_start }

with test_tabs

// A chart's plot runs from 38 to 342 across, and from 140 at no power up to 10 at certainty.
fn curve(tab: BrowserTab, chart: Int) -> List<Text> {
  points = tab.attribute(css(".what-if > :nth-child({chart}) .curve"), "points") else ""
  points.words().list().map(point => "{point}")
}

fn dot(tab: BrowserTab, chart: Int) -> Text {
  circle = css(".what-if > :nth-child({chart}) .current circle")
  "{tab.attribute(circle, "cx") else ""},{tab.attribute(circle, "cy") else ""}"
}

fn ticks(tab: BrowserTab, chart: Int) -> Text {
  tab.texts(css(".what-if > :nth-child({chart}) .tick")).join(" ")
}

test "the charts pass through powers that were worked out separately" {
  tab = open_tab("/")
  wait(1s)

  // No rise has 2.5% power, a rise of 5 points has 40.6%, and one of 9 has 86.5%.
  expect ticks(tab, 1) == "0 5 10 15"
  expect curve(tab, 1)[0] == "38,136.8" and curve(tab, 1)[20] == "139.3,87.2"
  expect dot(tab, 1) == "220.4,27.5"

  // An ICC of 0 has 99.8% power, and one of 0.2 has 70.3%.
  expect ticks(tab, 2) == "0 0.05 0.1 0.15 0.2"
  expect curve(tab, 2).first() == "38,10.2" and curve(tab, 2).last() == "342,48.7"
  expect dot(tab, 2) == "114,27.5"

  // Twice the people, 8,520, have 97.2% power.
  expect ticks(tab, 3) == "0 2,000 4,000 6,000 8,000 10,000"
  expect curve(tab, 3).last() == "297,13.7" and dot(tab, 3) == "167.5,27.5"
}

test "the charts are by the t test once it's chosen" {
  tab = open_tab("/")
  wait(1s)
  tab.click("t test")
  expect ticks(tab, 1) == "0 5 10 15" and ticks(tab, 3).ends_with("10,000")
  expect curve(tab, 1)[0] == "38,136.8" and curve(tab, 1)[20] == "139.3,96.2"
  expect curve(tab, 2).last() == "342,61.6" and curve(tab, 3).last() == "297,19.2"
  expect [1, 2, 3, 4].map(chart => dot(tab, chart))
    == ["220.4", "114", "167.5", "63.3"].map(x => "{x},38.8")
}

test "with no estimate there are no charts" {
  tab = open_tab("/")
  wait(1s)
  expect tab.count(css(".what-if svg")) == 4
  enter(tab, "Clinics", "1")
  expect tab.count(css(".what-if svg")) == 0
}

test "the charts stay in range at the ends of what can be entered" {
  tab = open_tab("/")
  enter(tab, "With usual care (%)", "99.9")
  enter(tab, "With new care (%)", "99.9")
  enter(tab, icc, "0.95")
  enter(tab, css("#common-size"), "1")
  wait(1s)
  expect tab.texts(css(".figures .value"))[3] == "None"
  for chart in 1..=4 { expect not curve(tab, chart).join(" ").contains("NaN") }
  expect ticks(tab, 2) == "0 0.2 0.4 0.6 0.8 1"
}

test "the charts follow a change of assumption" {
  tab = open_tab("/")
  wait(1s)
  tab.type("Between months", "Stays the same")
  wait(1s)

  // An ICC of 0.2 now has 97.9% power.
  expect curve(tab, 2).last() == "342,12.7"
}

test "the three charts that lag are marked as busy until they've caught up" {
  tab = open_tab("/")
  busy = css(".what-if [aria-busy=true]")
  wait(1s)
  expect tab.count(busy) == 0
  enter(tab, icc, "0.1")
  expect tab.count(busy) == 3 and tab.texts(css(".what-if .power"))[0] == "86.5%"
  wait(1s)
  expect tab.count(busy) == 0 and tab.texts(css(".what-if .power"))[0] == "79.5%"
}

test "no chart moves when the clinics are reordered" {
  tab = open_tab("/")
  wait(1s)
  before = [1, 2, 3, 4].map(chart => (curve(tab, chart), dot(tab, chart)))
  move_up(tab, "Glen Street", 6)
  wait(1s)
  expect tab.value(css(".clinics > li:first-child .name")) == "Glen Street"
  expect [1, 2, 3, 4].map(chart => (curve(tab, chart), dot(tab, chart))) == before
}

test "the fourth chart has the power for each build-up, and the others follow hers" {
  tab = open_tab("/")
  wait(1s)
  powers = tab.texts(css(".what-if .power"))
  expect [1, 2, 3, 6, 12].map(months => powers[months - 1])
    == ["86.5%", "73.0%", "61.4%", "35.0%", "14.0%"]
  expect curve(tab, 4).size == 12 and dot(tab, 4) == "63.3,27.5"

  enter(tab, months_to_full, "3")
  wait(1s)
  expect tab.texts(css(".what-if .power")) == powers
  expect tab.texts(css(".powers [aria-current=true] > *")) == ["3 months", "61.4%"]
  expect dot(tab, 4) == "114,60.2" and curve(tab, 4)[2] == dot(tab, 4)
  expect dot(tab, 2) == "114,60.2" and curve(tab, 2)[12] == dot(tab, 2)
  expect dot(tab, 3) == "167.5,60.2" and curve(tab, 3)[11] == dot(tab, 3)
}

test "the fourth chart begins at the first build-up that has an estimate" {
  tab = open_plan(late_start(2))
  wait(1s)
  expect curve(tab, 4).size == 11 and curve(tab, 4)[0] == dot(tab, 4)
  expect dot(tab, 4).starts_with("88.7,") and tab.texts(css(".what-if .power"))[0] == "10.5%"
  expect tab.texts(css(".powers dt")) == List.filled_by(11, at => "{at + 2} months")
}

// A rise to 90% gives the widest figure there is, >99.9%.
test "the fourth chart's figures are large enough to read, and clear of its lines and each other" {
  set_time_limit(120s)
  tab = open_tab("/")
  enter(tab, "With new care (%)", each("39", "90"))
  wait(1s)
  for width in [320, 360, 710, 1000, 1280] {
    tab.resize(width, 700)
    chart = tab.bounding_box(css(".what-if > :last-child svg"))
    powers = tab.bounding_boxes(css(".what-if .power"))
    expect powers.size == 12
      and powers.all(box => box.height >= 16.0 and box.y >= chart.y + chart.height)
    for at in 1..=12 {
      expect not tab.overflows_horizontally(css(".powers > :nth-child({at})"))
    }

    expect not tab.overflows_horizontally(css(".what-if > :last-child"))
  }
}

test "the page keeps its height when the charts go, so it can't scroll under the brush" {
  tab = open_tab("/")
  tab.resize(each(710, 990, 1000, 1280), 700)
  wait(1s)
  before = tab.bounding_box(css(".what-if")).height
  enter(tab, "Clinics", "1")
  expect tab.bounding_box(css(".what-if")).height == before
}
