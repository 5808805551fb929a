// Helpers for working the page. Those that read it back are in reading.tests.
import json
import test_tabs { BrowserTab, TestFile, css, open_blank_tab, wait }
import ./rules/plan { Plan }

// The labels of fields that several files type in.
pub const months_to_full = "Months to full effect"
pub const icc = "Correlation in one month (ICC)"
pub const carryover = "Share left a month later (CAC)"

// Opens the page in a browser that has this plan saved.
pub fn open_plan(saved: Plan) -> BrowserTab {
  tab = open_blank_tab()
  tab.store(:local, "plan", json.encode(saved))
  tab.visit("/")
  tab
}

pub fn move_up(tab: BrowserTab, name: Str, rows: Int) {
  tab.press_in("Move {name}", "space")
  for _ in 0..rows { tab.press("up") }
  tab.press("space")
}

pub fn enter(tab: BrowserTab, field: Str, text: Str) {
  tab.type(field, text)
  tab.press("enter")
}

// This waits for the ranking too.
pub fn open_drops(tab: BrowserTab) {
  tab.click("What to drop")
  wait(1s)
}

pub fn pick_layout(tab: BrowserTab, name: Str) {
  tab.click("Layouts")
  tab.click(css(".choice", showing: name))
}

fn share(tab: BrowserTab, item: Str) {
  tab.click("Share")
  tab.click(item)
}

pub fn shared_link(tab: BrowserTab) -> Text {
  share(tab, "Copy a link to this plan")
  tab.copied() else panic("the link was copied")
}

// A copied link as an address that a tab can open.
pub fn address_of(link: Str) -> Text { "/#{link.cut('#').1 else panic("a link has a plan")}" }

pub fn shared_paragraph(tab: BrowserTab) -> Text {
  share(tab, "Copy a paragraph for the protocol")
  tab.copied() else panic("the paragraph was copied")
}

pub fn shared_cells(tab: BrowserTab) -> TestFile {
  share(tab, "Download the cells as CSV")
  tab.downloads().last() else panic("the cells were downloaded")
}
