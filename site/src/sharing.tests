import csv
import test_tabs { css, open_blank_tab, open_tab, wait }
import ./driving { address_of, carryover, enter, icc, shared_cells, shared_link, shared_paragraph }
import ./reading { cell, chance, painting }

with test_tabs

// Makes a plan whose power is 54.0% in another browser, and returns its link's address.
fn colleagues_link() -> Text {
  tab = open_tab("/", browser: "colleague")
  enter(tab, "With new care (%)", "36")
  enter(tab, "Name of Harbor", "Łódź & Co #2")
  address_of(shared_link(tab))
}

test "the plan is still there after a reload" {
  tab = open_tab("/")
  tab.click(cell(5, 1))
  tab.type("ICC slider", "0.1")
  before = chance(tab)
  tab.reload()
  expect painting(tab, 5) == "100001111111" and chance(tab) == before
  expect tab.value(icc) == "0.1"
}

test "two tabs share the plan, and neither undoes the other's work" {
  (first, second) = (open_tab("/"), open_tab("/"))
  first.click(cell(5, 1))
  second.click(cell(5, 3))
  expect painting(first, 5) == "101001111111" and first.is_disabled("Undo")
  second.click("Undo")
  expect painting(first, 5) == "100001111111"
}

test "the page goes on working if it can't save, and says so" {
  tab = open_tab("/")
  tab.set_storage_full(true)
  tab.click(cell(5, 1))
  tab.click(cell(5, 3))
  expect painting(tab, 5) == "101001111111"
  expect tab.has_text(css("body"), "save")
}

test "a saved plan that can't be read gives the example, and the page says so" {
  tab = open_blank_tab()
  tab.store(:local, "plan", `{"design":[]}`)
  tab.visit("/")
  expect chance(tab) == "86.5%" and tab.has_text(css("body"), "couldn't be read")

  // Her next change doesn't destroy the text, and a plan that's sound gets no notice.
  tab.click(cell(5, 1))
  expect tab.stored(:local, "plan.unread") == `{"design":[]}`
  tab.reload()
  expect not tab.has_text(css("body"), "couldn't be read")
}

test "a link opens its plan, and a reload then keeps her changes to it" {
  tab = open_tab(colleagues_link())
  expect chance(tab) == "54.0%" and tab.is_visible("Remove Łódź & Co #2")
  enter(tab, "With new care (%)", "39")
  tab.reload()
  expect chance(tab) == "86.5%" and not tab.is_visible("Open it")
}

test "a link asks before it replaces her own plan" {
  link = colleagues_link()
  tab = open_tab("/")
  tab.click(cell(5, 1))
  tab.visit(link)
  tab.click("Keep mine")
  expect painting(tab, 5) == "100001111111"
  tab.visit(link)
  tab.click("Open it")
  expect chance(tab) == "54.0%"
  tab.click("Undo")
  expect painting(tab, 5) == "100001111111"
}

test "a link that was cut short says so" {
  tab = open_tab(colleagues_link().first_bytes(300))
  expect tab.is_visible("That link is damaged, so your own plan is shown.")
    and chance(tab) == "86.5%"
}

test "the paragraph and the table describe the plan as it is now" {
  tab = open_tab("/")
  enter(tab, "With new care (%)", "36")
  expect shared_paragraph(tab).ends_with("has 54.0% power to detect a rise from 30% to 36%.")
  lines = shared_cells(tab).text().replace("\"", "").lines().map(line => "{line}")
  expect lines.size == 133 and lines[132].starts_with("Kingsway,12,new,40,0.05")
}

test "the paragraph says how the correlation goes on between months" {
  tab = open_tab("/")
  tab.click("An average")
  tab.type("Between months", "Drops once")
  enter(tab, carryover, "0.8")
  dropping = shared_paragraph(tab)
  expect dropping.contains(
    "an intracluster correlation of 0.05 within a month, and 0.8 times that between any two months."
  )
  expect dropping.ends_with("has 92.6% power to detect a difference of 2 (SD 10).")

  tab.type("Between months", "Stays the same")
  staying = shared_paragraph(tab)
  expect staying.contains("an intracluster correlation of 0.05, both within and between months.")
  expect staying.ends_with("has 97.4% power to detect a difference of 2 (SD 10).")
}

test "with equal rates, the paragraph says so, and the table can still be downloaded" {
  tab = open_tab("/")
  enter(tab, "With new care (%)", "30")
  expect shared_paragraph(tab).ends_with("Both rates are 30%, so there's no improvement to detect.")
  expect shared_cells(tab).name == "staggered-trial.csv"
}

// Without the mark, Excel reads the file in the computer's own encoding. Without the ', it reads
// 007 as 7 and 3-4 as a date.
test "the table's names are marked so that a spreadsheet keeps them" {
  tab = open_tab("/")
  for (before, name) in [("Alder Road", "Łódź"), ("Birchwood", "007"), ("Castle Hill", "3-4")] {
    enter(tab, "Name of {before}", name)
  }

  file = shared_cells(tab)
  expect file.body[..3] == [0xef, 0xbb, 0xbf]
  rows = csv.rows(file.text(), ',')
  expect [0, 1, 13, 25].map(at => rows[at][0]) == ["clinic", "Łódź", "'007", "'3-4"]
}

test "a link's question says that a change in her other tab ends Undo" {
  link = colleagues_link()
  hers = open_tab("/")
  hers.click(cell(5, 1))
  linked = open_tab(link)
  question = linked.texts(css("dialog")).join("")
  linked.click("Open it")
  wait(1s)
  hers.click(cell(6, 1))
  expect painting(linked, 5) == "000001111111" and linked.is_disabled("Undo")
  expect question.contains("another tab")
}

test "wherever her whole plan is replaced, she's told of each thing that ends Undo" {
  (is_by_link, ending) = (each(true, false), each("reload", "another tab"))
  (tab, other) = (open_tab("/"), open_tab("/"))
  tab.click(cell(5, 1))
  if is_by_link { tab.visit(colleagues_link()) } else { tab.click("Start over") }
  told = tab.screen()
  if is_by_link { tab.click("Open it") }
  expect tab.is_enabled("Undo")
  wait(1s)
  if ending == "reload" { tab.reload() } else { other.click(cell(6, 1)) }
  expect tab.is_disabled("Undo")
  expect told.contains(ending)
}
