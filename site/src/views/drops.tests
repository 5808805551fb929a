import test_tabs { BrowserTab, css, open_tab, wait }
import ../driving { enter, move_up, open_drops, open_plan }
import ../reading { cell, chance, figures, outcome, painting }
import ../rules/assumptions { Assumptions }
import ../rules/examples { wedge_of_six }
import ../rules/likeness { Likeness }
import ../rules/plan { Plan }
import ../rules/sketches { sketch }

with test_tabs

fn advice(tab: BrowserTab) -> Text { tab.texts(css(".drops .advice")).join("") }

// The crossed-out cells' names, in an order that doesn't depend on the rows'.
fn crossed_out(tab: BrowserTab) -> List<Text> {
  var names = List<Text>()
  for row in 1..=11 {
    for month in 1..=12 { names.push(tab.name_of(cell(row, month))) }
  }

  names.filter(name => name.ends_with("crossed out")).sorted()
}

test "the suggestion keeps the target, and taking it gives the figures that it promised" {
  tab = open_tab("/")
  wait(1s)
  expect tab.count(css(".marked")) == 0 and tab.texts(css(".badge")) == ["88"]
  open_drops(tab)
  expect tab.count(css(".marked")) == 88 and chance(tab) == "86.5%"
  expect outcome(tab) == ["86.5% → 80.2%", "2,820", "11 of 11", "84.0%"]
  expect advice(tab)
    == "88 measurements can go, the least informative first, and the power is still at least 80%."

  // Of an axis from 0 to 150 and 0% to 100%, the dot is at 88 and 80.17%.
  expect tab.attribute(css(".drops circle"), "cx") == "181.1"
  expect tab.attribute(css(".drops circle"), "cy") == "35.8"

  tab.click("Drop the 88 crossed out")
  expect chance(tab) == "80.2%" and figures(tab)[..2] == ["1,440", "44"]
  expect [1, 6, 11].map(row => painting(tab, row))
    == ["011........1", "....0011....", "0........001"]
  wait(1s)
  expect tab.has_text(css(".drops"), "would take the power below 80%")
  expect tab.is_disabled("Nothing is crossed out")
  tab.click("Undo")
  expect chance(tab) == "86.5%"
}

test "the slider chooses another number, and can go back" {
  tab = open_tab("/")
  open_drops(tab)
  tab.type("How many to drop", "100")
  expect tab.count(css(".marked")) == 100
    and outcome(tab) == ["86.5% → 72.2%", "3,170", "11 of 11", "69.2%"]
  tab.click("Back to 88")
  expect tab.count(css(".marked")) == 88
  tab.type("How many to drop", "130")
  expect outcome(tab)[2] == "2 of 11"
  tab.click("Drop the 130 crossed out")
  wait(1s)
  expect figures(tab)[1] == "2" and chance(tab) != ""
  expect tab.is_visible("Every measurement is needed for there to be an estimate at all.")
}

// `double_click` leaves no time between its clicks, so its second finds the button disabled. A
// person's can come after the next ranking. A click's `detail` is its number in the run of clicks.
test "a slow double click drops one set of cells, and a fresh click drops the next" {
  tab = open_tab("/")
  open_drops(tab)
  tab.type("How many to drop", "10")
  tab.click("Drop the 10 crossed out")
  wait(300ms)
  expect figures(tab)[1] == "122" and tab.is_enabled("Drop the 78 crossed out")
  for click_number in ["2", "3"] {
    tab.fire_event("Drop the 78 crossed out", "click", detail: click_number)
    expect figures(tab)[1] == "122"
  }

  tab.fire_event("Drop the 78 crossed out", "click", detail: "1")
  expect figures(tab)[1] == "44"
}

test "Enter drops one set of cells, however long it's held" {
  tab = open_tab("/")
  open_drops(tab)
  tab.type("How many to drop", "10")
  tab.focus("Drop the 10 crossed out")
  tab.key_down("enter")
  wait(1s)
  tab.key_repeat("enter")
  tab.key_up("enter")
  expect figures(tab)[1] == "122" and tab.is_enabled("Drop the 78 crossed out")
}

test "a design that's short of its target is offered only what's nearly free" {
  tab = open_tab("/")
  enter(tab, "With new care (%)", "36")
  open_drops(tab)
  expect tab.texts(css(".drops .advice")) == [
    "The power is already below 80%, but 42 measurements can go for under 1% of the information.",
  ]
}

test "a design that's short of its target is offered nothing if no cell is nearly free" {
  design = sketch(List.filled(6, "1") + List.filled(6, "0"), sizes: List.filled(12, 30))
  tab = open_plan(Plan { design, assumed: Assumptions {} })
  expect chance(tab) == "21.0%" and tab.texts(css(".cell span")) == List.filled(12, "9.1")
  open_drops(tab)
  expect advice(tab)
    == "The power is already below 80%, and each measurement holds over 1% of the information."
  expect tab.is_disabled("Nothing is crossed out")
}

test "a suggestion for an earlier design is neither marked nor taken" {
  tab = open_tab("/")
  open_drops(tab)
  tab.click(cell(5, 1))
  expect tab.count(css(".marked")) == 0 and tab.is_disabled(css(".drops .primary"))
  wait(1s)
  expect tab.count(css(".marked")) > 0 and tab.is_enabled(css(".drops .primary"))
  enter(tab, "Months", "1")
  enter(tab, "Clinics", "2")
  expect tab.is_visible("There's nothing to suggest until the design has an estimate.")
}

test "the same cells are suggested after a reordering, even where clinics tie" {
  tab = open_tab("/")
  enter(tab, css("#common-size"), "30")
  open_drops(tab)
  before = (crossed_out(tab), outcome(tab))
  tab.press_in("Move Kingsway", "space")
  for key in ["up", "up", "up", "space"] { tab.press(key) }
  wait(1s)
  expect painting(tab, 8) == "000000000001"
  expect (crossed_out(tab), outcome(tab)) == before and not before.0.is_empty()
}

// While the stroke is held, the grid shows "01", "10" and "0.", whose ranking drops month 2. That's
// the only comparison in the plan underneath.
test "drops that were ranked for an unfinished stroke aren't taken from the plan under it" {
  design = sketch(["01", "00", "0."], sizes: [300, 300, 400])
  assumed = Assumptions { new_rate: 60.0, alike: Likeness { icc: 0.0 } }
  tab = open_plan(Plan { design, assumed })
  open_drops(tab)
  tab.hover(cell(2, 1))
  tab.pointer_down()
  wait(1s)
  tab.type("How many to drop", "3")
  expect painting(tab, 2) == "10" and tab.is_disabled("Drop the 3 crossed out")
  tab.press("escape")
  tab.pointer_up()
  expect [1, 2, 3].map(row => painting(tab, row)) == ["01", "00", "0."]
  expect chance(tab) == ">99.9%" and tab.is_disabled("Undo")

  // Nor can they be taken before the plan has been ranked again. Its own drops keep month 2.
  expect tab.is_disabled(css(".drops .primary"))
  wait(1s)
  tab.type("How many to drop", "3")
  tab.click("Drop the 3 crossed out")
  expect [1, 2, 3].map(row => painting(tab, row)) == [".1", ".0", ".."]
  expect chance(tab) == ">99.9%"
}

test "drops that leave few clinics come with the warning, before they're taken" {
  tab = open_tab("/")
  enter(tab, "With new care (%)", "60")
  open_drops(tab)
  tab.type("How many to drop", "126")
  expect outcome(tab)[0] == ">99.9% → 95.8%" and outcome(tab)[2] == "4 of 11"
  expect tab.has_text(css(".drops"), "optimistic with only 4 clinics")
  tab.type("How many to drop", "88")
  expect outcome(tab)[2] == "11 of 11" and not tab.has_text(css(".drops"), "optimistic")
}

test "the suggestion stops to keep ten clinics, and she can drop more" {
  tab = open_tab("/")
  enter(tab, "With new care (%)", "45")
  open_drops(tab)
  expect tab.count(css(".marked")) == 114 and tab.texts(css(".badge")) == ["114"]
  expect outcome(tab) == [">99.9% → 93.9%", "3,665", "10 of 11", "48.1%"]
  expect advice(tab).ends_with("at least 80%. The suggestion stops there to keep 10 clinics.")
  expect not tab.has_text(css(".drops"), "optimistic")

  tab.type("How many to drop", "120")
  expect outcome(tab)[0] == ">99.9% → 80.5%" and outcome(tab)[2] == "7 of 11"
  expect tab.has_text(css(".drops"), "optimistic with only 7 clinics")
  tab.click("Drop the 120 crossed out")
  expect chance(tab) == "80.5%" and figures(tab)[1] == "12"
}

test "when the clinics alone rule out every drop, they're given as the reason" {
  tab = open_tab("/")
  enter(tab, "With new care (%)", "60")
  open_drops(tab)
  tab.click("Drop the 114 crossed out")
  wait(1s)
  expect figures(tab)[..2] == ["595", "18"] and tab.is_disabled("Nothing is crossed out")
  expect advice(tab)
    == "No drops are suggested, to keep 10 clinics. Even the first drop would leave fewer that count."
}

test "a design of six clinics keeps them all, unless the target stops the drops first" {
  tab = open_plan(Plan { design: wedge_of_six(), assumed: Assumptions { new_rate: 50.0 } })
  open_drops(tab)
  expect tab.count(css(".marked")) == 32
  expect outcome(tab)[..3] == ["98.9% → 90.8%", "1,105", "6 of 6"]
  expect advice(tab).ends_with("The suggestion stops there to keep 6 clinics.")
  expect tab.has_text(css(".drops"), "optimistic with only 6 clinics")

  tab.click("Assumptions")
  enter(tab, "With new care (%)", "45")
  open_drops(tab)
  expect outcome(tab)[0] == "89.2% → 81.5%"
  expect advice(tab)
    == "25 measurements can go, the least informative first, and the power is still at least 80%."
}

// Months 1 and 2 compare nothing, so their cells tie with no information, and the first goes first.
test "a design that's short of its target keeps its clinics too" {
  design = sketch(["0..", ".0.", ".0.", "..0", "..1"])
  tab = open_plan(Plan { design, assumed: Assumptions {} })
  open_drops(tab)
  expect advice(tab)
    == "The power is already below 80%, but 1 measurement can go for under 1% of the information. The suggestion stops there to keep 4 clinics."
  tab.click("Drop the 1 crossed out")
  wait(1s)
  expect painting(tab, 1) == "..."
  expect advice(tab)
    == "No drops are suggested, to keep 4 clinics. Even the first drop would leave fewer that count."
}

test "a number that's chosen just after an Undo doesn't jump to the suggested one" {
  tab = open_tab("/")
  open_drops(tab)
  tab.click(cell(5, 1))
  tab.click("Undo")
  tab.type("How many to drop", "10")
  expect tab.is_enabled("Drop the 10 crossed out")
  wait(1s)
  tab.click(css(".drops .primary"))
  expect figures(tab)[1] == "122"
}

type Aside = rename | reorder | give_up_stroke | paint_as_is | paint | resize

test "her number is kept for as long as the ranking is the same, and no longer" {
  aside = each(Aside.all)
  tab = open_tab("/")
  open_drops(tab)
  tab.type("How many to drop", "10")
  match aside {
    :rename => enter(tab, "Name of Harbor", "Port")
    :reorder => move_up(tab, "Harbor", 2)
    :give_up_stroke => for key in ["shift+down", "escape"] { tab.press_in(cell(5, 1), key) }
    :paint_as_is => tab.click(cell(1, 12))
    :paint => tab.click(cell(5, 1))
    :resize => enter(tab, "People a month at Harbor", "36")
  }

  wait(1s)
  expect tab.is_enabled(css(".drops .primary"))
  expect (tab.count(css(".marked")) == 10) == (aside is not :paint | :resize)
}
