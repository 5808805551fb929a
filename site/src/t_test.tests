// The t test. The figures are the owner's, or were worked out by a separate program.
import codec
import json
import test_tabs { BrowserTab, css, open_blank_tab, open_tab, wait }
import ./driving {
  address_of, enter, months_to_full, open_drops, open_plan, shared_link, shared_paragraph,
}
import ./reading { cell, chance, figures, if_ignored, outcome, result, shares }
import ./rules/assumptions { Assumptions }
import ./rules/examples { parallel, with_lone_clinic }
import ./rules/plan { Plan }
import ./rules/sketches { sketch }

with test_tabs

fn open_with_t(saved: Plan = plan.example()) -> BrowserTab {
  tab = open_plan(saved)
  tab.click("t test")
  tab
}

fn chosen(tab: BrowserTab) -> Text { tab.texts(css(".distribution [aria-pressed=true]")).join("") }

fn named_test(tab: BrowserTab) -> Text { tab.texts(css(".headline .test")).join("") }

test "the choice is undone, saved and shared" {
  tab = open_tab("/")
  expect chosen(tab) == "Normal approximation" and chance(tab) == "86.5%"
  expect not tab.has_text(css(".verdict"), "t test")
  before = shares(tab, 1)
  tab.click("t test")
  expect shares(tab, 1) == before
  tab.click("Undo")
  expect chosen(tab) == "Normal approximation" and chance(tab) == "86.5%"
  tab.click("Redo")
  tab.reload()
  colleague = open_tab(address_of(shared_link(tab)), browser: "colleague")
  for shown in [tab, colleague] {
    expect chosen(shown) == "t test" and figures(shown)[0] == "4,260"
    expect result(shown) == ["77.8%", "2.94 points", "95% interval ±6.65", "9.26 points"]
    expect shown.has_text(css(".headline"), "Falls short of the target of 80% power")
    expect named_test(shown) == "(t test, 9 degrees of freedom)"
  }
}

// These are the example's assumptions, exactly as the page wrote them before there was a choice.
const old_assumptions = [
  `"outcome":"rate","usual_rate":30,"new_rate":39,"difference":2,"deviation":10,"build_up":1,`,
  `"alike":{"icc":0.05,"fading":"gradual","carryover":0.95},`,
  `"significance":"five_percent","target":"eighty"`,
].join("")

fn old_example() -> Text {
  `{"design":` + json.encode(plan.example().design) + `,"assumed":{` + old_assumptions + "}}"
}

test "an old link has the normal approximation, even if it replaces a t test" {
  tab = open_with_t()
  tab.visit("/#plan={codec.base64_url(old_example())}")
  tab.click("Open it")
  expect chosen(tab) == "Normal approximation" and chance(tab) == "86.5%"
  open_drops(tab)
  expect tab.count(css(".marked")) == 88 and outcome(tab)[0] == "86.5% → 80.2%"
}

test "an old saved plan and an old earlier plan have the normal approximation" {
  tab = open_blank_tab()
  smaller_rise = old_example().replace(`"new_rate":39`, `"new_rate":36`)
  for key in ["plan", "earlier-plans"] { tab.store(:local, key, smaller_rise) }
  tab.visit("/")
  expect chosen(tab) == "Normal approximation" and chance(tab) == "54.0%"
  tab.click("t test")
  tab.click("Earlier plans")
  expect tab.texts(css(".entry b")) == ["54.0% power"]
  tab.click(css(".entry"))
  expect chosen(tab) == "Normal approximation" and chance(tab) == "54.0%"
}

test "the readout, the drops and the layouts are by the t test" {
  tab = open_with_t()
  tab.hover(cell(1, 2))
  expect tab.has_text(css(".readout"), "the power is 76.7%.")
  open_drops(tab)
  expect tab.count(css(".marked")) == 42
  expect outcome(tab) == ["77.8% → 77.4%", "1,345", "11 of 11", "99.0%"]
  tab.click("Layouts")
  expect tab.texts(css(".choice b"))
    == ["77.8%", "62.8%", "64.6%", "70.3%", "49.7%", "27.2%"].map(power => "{power} power")
}

test "the paragraph and Earlier plans name the t test" {
  tab = open_with_t()
  expect shared_paragraph(tab)
    .contains("t test with 9 degrees of freedom at the 5% level has 77.8% power")
  tab.click("Start over")
  expect chosen(tab) == "Normal approximation"
  tab.click("Earlier plans")
  expect tab.texts(css(".entry .extent")) == ["11 clinics, 12 months, 4,260 participants, t test"]
  expect tab.texts(css(".entry b")) == ["77.8% power"]
  tab.click(css(".entry"))
  expect chosen(tab) == "t test" and chance(tab) == "77.8%"
}

test "the suggestion keeps the target by the t test, and a miss isn't rounded up to it" {
  tab = open_with_t()
  enter(tab, "With new care (%)", "40")
  open_drops(tab)
  expect tab.count(css(".marked")) == 85
  expect outcome(tab) == ["85.5% → 80.2%", "2,715", "11 of 11", "86.4%"]
  tab.type("How many to drop", "86")
  expect outcome(tab)[0] == "85.5% → 79.9%"
}

test "a build-up's figures are by the t test" {
  tab = open_with_t()
  enter(tab, months_to_full, "3")
  expect result(tab) == ["51.9%", "4.00 points", "95% interval ±9.05", "12.8 points"]
  expect tab.has_text(css(".build-up"), "would find 4.66 points on average, with 29.4% power.")
  wait(1s)
  powers = tab.texts(css(".what-if .power"))
  expect [1, 2, 3, 6, 12].map(months => powers[months - 1])
    == ["77.8%", "63.1%", "51.9%", "29.1%", "12.1%"]
}

test "a fall that builds up has the t test's figures, in the result and in Earlier plans" {
  tab = open_with_t()
  enter(tab, "With new care (%)", "22")
  enter(tab, months_to_full, "2")
  tab.type("Target power", "85%")
  expect result(tab) == ["59.9%", "3.23 points", "95% interval ±7.30", "10.7 points"]
  expect named_test(tab) == "(t test, 9 degrees of freedom)"
  expect if_ignored(tab) == "would find 5.74 points on average, with 47.2% power."
  tab.click("Start over")
  tab.click("Earlier plans")
  expect tab.texts(css(".entry .extent"))
    == ["11 clinics, 12 months, 4,260 participants, 2 months to full effect, t test"]
  expect tab.texts(css(".entry .result")) == ["59.9% power for a fall from 30% to 22%"]
}

test "the t test goes by the level and the target" {
  tab = open_with_t()
  tab.type("Target power", "90%")
  tab.type("Two-sided level", "10%")
  expect result(tab) == ["88.0%", "2.94 points", "90% interval ±5.39", "9.35 points"]
  tab.type("Two-sided level", "1%")
  expect result(tab) == ["47.3%", "2.94 points", "99% interval ±9.55", "14.2 points"]
}

test "the fewer the clinics, the more the t test costs" {
  tab = open_plan(parallel(["1", "1", "0", "0"], 100))
  expect chance(tab) == "85.1%"
  expect tab.has_text(css(".headline"), "optimistic with only 4 clinics. Try the t test.")
  tab.click("t test")
  expect result(tab) == ["38.7%", "1.00", "95% interval ±4.30", "5.66"]
  expect named_test(tab) == "(t test, 2 degrees of freedom)"
  expect not tab.has_text(css("body"), "optimistic")
  tab.close()
  many = open_with_t(parallel(List.filled(20, "1") + List.filled(20, "0"), 10))
  expect result(many) == ["83.2%", "1.00", "95% interval ±2.02", "2.88"]
  expect named_test(many) == "(t test, 38 degrees of freedom)"
}

const few_clinics: List<(Text, Text, Text, Text, List<Text>)> = [
  ("1 1 1 0 0 0", "5.05", "1%", "90%", ["84.0%", "0.816", "99% interval ±3.76", "5.53"]),
  ("1 1 0 0", "5.37", "5%", "80%", ["76.7%", "1.00", "95% interval ±4.30", "5.66"]),
  ("1 0", "100", "1%", "80%", ["73.3%", "1.41", "99% interval ±90.0", "116"]),
]

test "with few clinics, the verdict goes by the noncentral t" {
  (rows, difference, level, target, wanted) = each(few_clinics)
  tab = open_with_t(parallel(rows.words().list(), 100))
  enter(tab, "Difference in means", difference)
  tab.type("Two-sided level", level)
  tab.type("Target power", target)
  expect result(tab) == wanted
  expect tab.has_text(css(".headline"), "Falls short of the target of {target} power")
}

test "unmeasured clinics change no power of the t test, nor any chart" {
  rows = ["011111", "001111", "000111", "000011", "000001", "......", "......", "......"]
  design = sketch(rows, sizes: List.filled(8, 60))
  tab = open_with_t(Plan { design, assumed: Assumptions { new_rate: 50.0, build_up: 2 } })
  shown = ["8", "5"].map(clinics => {
    enter(tab, "Clinics", clinics)
    wait(1s)
    expect chance(tab) == "60.9%" and named_test(tab) == "(t test, 3 degrees of freedom)"
    expect tab.has_text(css(".build-up"), "would find 11.0 points on average, with 41.0% power.")
    expect tab.texts(css(".what-if .power"))[..3] == ["84.5%", "60.9%", "41.9%"]
    curves =
      [1, 2, 3, 4].map(at => tab.attribute(css(".what-if > :nth-child({at}) .curve"), "points"))
    (curves, tab.texts(css(".what-if")))
  })

  expect shown[0] == shown[1]
}

test "three clinics have one degree of freedom, and so do two" {
  tab = open_with_t(parallel(["1", "0", "0"], 100))
  expect result(tab) == ["15.3%", "1.22", "95% interval ±15.6", "20.1"]
  expect named_test(tab) == "(t test, 1 degree of freedom)"
  enter(tab, "Clinics", "2")
  expect result(tab) == ["13.3%", "1.41", "95% interval ±18.0", "23.1"]
  expect named_test(tab) == "(t test, 1 degree of freedom)"
  tab.click(cell(2, 1))
  expect tab.has_text(css(".headline"), "No estimate") and chance(tab) == ""
  expect named_test(tab) == ""
}

test "a clinic that's never measured adds no degree of freedom, until a layout measures it" {
  tab = open_with_t()
  tab.click("Unmeasured")
  tab.drag(cell(11, 1), cell(11, 12))
  with_idle = result(tab)
  tab.click("Layouts")
  expect tab.texts(css(".choice b"))[0] == "77.8% power"
  tab.click("Close")
  tab.click("Remove Kingsway")
  expect chance(tab) == "71.0%" and result(tab) == with_idle
}

test "a clinic that's alone in its month adds no degree of freedom" {
  tab = open_with_t(with_lone_clinic())
  expect chance(tab) == "60.0%" and named_test(tab) == "(t test, 7 degrees of freedom)"
  expect shared_paragraph(tab)
    .contains("t test with 7 degrees of freedom at the 5% level has 60.0% power")
  tab.click("Start over")
  tab.click("Earlier plans")
  expect tab.texts(css(".entry .result")) == ["60.0% power for a rise from 30% to 39%"]
}

// Without the last cell, the fourth clinic is alone in its month, so two clinics stop counting.
test "the readout's promise is kept when the cell costs degrees of freedom" {
  tab = open_with_t(parallel(["0.", "1.", "0.", ".0", ".1"], 100))
  enter(tab, "Difference in means", "4")
  tab.hover(cell(5, 2))
  expect chance(tab) == "81.0%" and tab.has_text(css(".readout"), "the power is 20.2%.")
  tab.click("Unmeasured")
  tab.click(cell(5, 2))
  expect chance(tab) == "20.2%"
}

// With all nine degrees of freedom, the 112th drop would seem to leave 85.5%.
test "drops that empty a clinic are judged by the clinics that are left" {
  tab = open_with_t()
  enter(tab, "With new care (%)", "44")
  tab.type("Target power", "85%")
  open_drops(tab)
  expect tab.count(css(".marked")) == 111 and outcome(tab)[0].ends_with("→ 85.4%")
  for (count, left, clinics) in [(112, "84.3%", 10), (119, "56.4%", 8)] {
    tab.type("How many to drop", "{count}")
    expect outcome(tab)[0].ends_with("→ {left}") and outcome(tab)[2] == "{clinics} of 11"
    tab.click("Drop the {count} crossed out")
    expect chance(tab) == left
    tab.click("Undo")
    wait(1s)
  }
}

// The headline's height is fixed, so that the grid can't move under the brush.
test "the warning and the test's name fit in the headline" {
  set_time_limit(120s)
  tab = open_plan(parallel(["1", "1", "0", "0"], 100))
  tab.type("Target power", "90%")
  for choice in ["Normal approximation", "t test"] {
    tab.click(choice)
    for width in [360, 390, 720, 1200, 1280] {
      tab.resize(width, 800)
      (room, words) = (tab.bounding_box(css(".headline")), tab.bounding_box(css(".reading")))
      expect room.y <= words.y and words.y + words.height <= room.y + room.height
      expect not tab.overflows_horizontally(css(".headline"))
      expect not tab.overflows_horizontally(css(".distribution"))
    }
  }
}
