// Helpers for reading the page back. The figures that page tests expect were worked out by a
// separate program, which inverts the whole normal equations once for each cell that's left out.
import test_tabs { BrowserTab, css }
import ./rules/sketches { dotted }

pub fn chance(tab: BrowserTab) -> Text { tab.texts(css(".chance")).join("") }

pub fn figures(tab: BrowserTab) -> List<Text> { tab.texts(css(".figures .value")) }

// The power, the standard error, the interval and the smallest detectable.
pub fn result(tab: BrowserTab) -> List<Text> {
  [chance(tab), figures(tab)[2], tab.texts(css(".figures .detail"))[2], figures(tab)[3]]
}

pub fn readout(tab: BrowserTab) -> Text { tab.texts(css(".readout")).join("") }

// What the result says of an analysis that ignores the build-up.
pub fn if_ignored(tab: BrowserTab) -> Text {
  words = tab.texts(css(".verdict .build-up")).join("")
  words.replace("An analysis that ignores the build-up ", "")
}

// What the drops would do to the power, the participants, the clinics and the information.
pub fn outcome(tab: BrowserTab) -> List<Text> { tab.texts(css(".outcome dd")) }

pub fn cell(row: Int, month: Int) -> Text {
  css(".clinics > li:nth-child({row}) .cell:nth-child({month})")
}

// The numbers in one row of the grid. Rows and months count from 1 here, as they do on the page.
pub fn shares(tab: BrowserTab, row: Int) -> Text {
  tab.texts(css(".clinics > li:nth-child({row}) .cell span")).join(" ")
}

// One row's cells, with 0 for usual care, 1 for new care, and u or n if that's unmeasured.
pub fn marks(tab: BrowserTab, row: Int) -> Text {
  month_count = tab.count(css(".months .month"))
  List.filled_by(month_count, month => mark(tab, cell(row, month + 1))).join("")
}

fn mark(tab: BrowserTab, target: Str) -> Text {
  classes = tab.attribute(target, "class") else ""
  is_measured = not classes.contains("unmeasured")
  if classes.contains("usual") {
    return if is_measured { "0" } else { "u" }
  }

  if classes.contains("new") {
    return if is_measured { "1" } else { "n" }
  }

  panic("every cell has a care")
}

// The same, with . for every unmeasured cell.
pub fn painting(tab: BrowserTab, row: Int) -> Text { dotted(marks(tab, row)) }
