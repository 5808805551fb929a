// The care of unmeasured cells, and plans from before they had one.
import codec
import test_tabs { BrowserTab, css, open_blank_tab, open_tab }
import ./driving { enter, months_to_full, open_drops, pick_layout }
import ./reading { cell, chance, marks }

with test_tabs

// The example after Wedge with bedding-in, exactly as the page used to write it.
const old_plan = [
  `{"design":[`,
  `{"id":1,"name":"Alder Road","size":35,"months":"0.1111111111"},`,
  `{"id":2,"name":"Birchwood","size":25,"months":"00.111111111"},`,
  `{"id":3,"name":"Castle Hill","size":40,"months":"000.11111111"},`,
  `{"id":4,"name":"Dockside","size":30,"months":"0000.1111111"},`,
  `{"id":5,"name":"Elm Park","size":30,"months":"00000.111111"},`,
  `{"id":6,"name":"Fairview","size":45,"months":"000000.11111"},`,
  `{"id":7,"name":"Glen Street","size":20,"months":"0000000.1111"},`,
  `{"id":8,"name":"Harbor","size":35,"months":"00000000.111"},`,
  `{"id":9,"name":"Ivy Lane","size":30,"months":"000000000.11"},`,
  `{"id":10,"name":"Juniper","size":25,"months":"0000000000.1"},`,
  `{"id":11,"name":"Kingsway","size":40,"months":"00000000000."}],`,
  `"assumed":{"outcome":"rate","usual_rate":30,"new_rate":39,"difference":2,"deviation":10,`,
  `"alike":{"icc":0.05,"fading":"gradual","carryover":0.95},`,
  `"significance":"five_percent","target":"eighty"}}`,
].join("")

type Source = link | saved | earlier

fn open_old_plan(source: Source) -> BrowserTab {
  tab = open_blank_tab()
  if source == :saved { tab.store(:local, "plan", old_plan) }
  if source == :earlier { tab.store(:local, "earlier-plans", old_plan) }
  tab.visit(if source == :link { "/#plan={codec.base64_url(old_plan)}" } else { "/" })
  if source == :earlier {
    tab.click("Earlier plans")
    tab.click(css(".entry"))
  }

  tab
}

test "an old plan has no build-up, and its unmeasured cells have the care of the month before" {
  tab = open_old_plan(each(Source.all))
  expect chance(tab) == "72.8%" and marks(tab, 2) == "00u111111111"
  expect tab.value(months_to_full) == "1"
  enter(tab, months_to_full, "3")
  expect chance(tab) == "50.2%"
  pick_layout(tab, "Wedge with bedding-in")
  expect chance(tab) == "60.6%" and marks(tab, 2) == "00n111111111"
  tab.click("Undo")
  expect chance(tab) == "50.2%" and marks(tab, 2) == "00u111111111"
}

test "the brush and the drops leave each cell's care, which outlasts a reload" {
  tab = open_tab("/")
  tab.click("Unmeasured")
  tab.drag(cell(1, 1), cell(1, 2))
  expect tab.name_of(cell(1, 1)) == "Alder Road, month 1: Usual care, unmeasured"
  expect tab.name_of(cell(1, 2)) == "Alder Road, month 2: New care, unmeasured"
  expect tab.is_visible("Unmeasured usual care") and tab.is_visible("Unmeasured new care")
  tab.reload()
  expect marks(tab, 1) == "un1111111111"

  tab.click("Start over")
  open_drops(tab)
  tab.click("Drop the 88 crossed out")
  tab.reload()
  expect [1, 6, 11].map(row => marks(tab, row)) == ["011nnnnnnnn1", "uuuu0011nnnn", "0uuuuuuuu001"]

  // They were chosen for an immediate effect.
  enter(tab, months_to_full, "3")
  expect chance(tab) == "30.1%"
}
