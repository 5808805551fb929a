// Random sessions. After each step, the figures have to be the textbook's for the grid as it's
// drawn. All but the strokes are done by the keys, so they can come in the middle of one.
import random
import test_tabs { BrowserTab, css, wait }
import ./driving { enter, move_up, open_plan }
import ./reading { cell, chance, figures, marks, shares }
import ./rules/assumptions { Assumptions }
import ./rules/design { Clinic, GroupSize }
import ./rules/exposure { BuildUp }
import ./rules/likeness { Likeness }
import ./rules/plan { Plan }
import ./rules/sketches { sketch }
import ./rules/stroke { Brush }
import ./rules/textbook { slow_information }

with test_tabs

type Step = paint | hold | let_go | escape | resize | move_last_up | undo | drop

const alike = Likeness { icc: 0.1, fading: :gradual, carryover: 0.8 }
const drop_button = ".drops .primary"

fn field(row: Int, class: Str) -> Text { css(".clinics > li:nth-child({row}) input.{class}") }

fn drawn_clinics(tab: BrowserTab) -> List<Clinic> {
  rows = [1, 2, 3].map(row => marks(tab, row))
  sizes = [1, 2, 3].map(row => GroupSize(tab.value(field(row, "count")).to_int() else 0))
  sketch(rows.map(row => row[..]), sizes: sizes).clinics
}

// Whether a number is shown correctly, to as many places as it has.
fn shows(text: Str, wanted: F64) -> Bool {
  places = text.cut('.').1?.size else 0
  text.to_float() is some(shown) and shown.is_near(wanted, 0.5 * 0.1.powi(places) + 1e-6)
}

fn expect_true_figures(tab: BrowserTab, build_up: BuildUp) {
  clinics = drawn_clinics(tab)
  people = clinics.map(clinic => clinic.size * clinic.months.count(painted => painted.is_measured))
  shown = figures(tab)
  expect tab.texts(css(".clinic .total")) == people.map(total => total.with_commas())
  expect shown[0] == people.sum().with_commas()

  whole = slow_information(clinics, alike, build_up)
  has_estimate = whole > 1e-6
  expect tab.has_text(css(".verdict"), "No estimate") == not has_estimate
  if not has_estimate {
    expect chance(tab) == "" and shown[2..] == ["—", "—"] and tab.count(css(".cell span")) == 0
    return
  }

  expect shows(shown[2], 10.0 / whole.sqrt())
  for row, clinic in clinics {
    var numbers = shares(tab, row + 1).words().list().reversed().map(number => "{number}")
    for month, painted in clinic.months {
      if not painted.is_measured { continue }
      var fewer = copy clinics
      fewer[row].months[month].is_measured = false
      expect shows(
        numbers.pop() else "",
        100.0 * (1.0 - slow_information(fewer, alike, build_up) / whole),
      )
    }

    expect numbers.is_empty()
  }
}

// Takes the drops if they're offered, and gives up any stroke to see what's left of the plan.
fn try_drops(tab: BrowserTab) {
  wait(1s)
  if tab.count(css("{drop_button}:enabled")) == 0 { return }
  var wanted = drawn_clinics(tab)
  for row in 0..3 {
    for month in 0..3 {
      is_marked = tab.name_of(cell(row + 1, month + 1)).ends_with("crossed out")
      if is_marked { wanted[row].months[month].is_measured = false }
    }
  }

  tab.press_in(css(drop_button), "enter")
  tab.press_in(cell(1, 1), "escape")
  expect drawn_clinics(tab) == wanted and chance(tab) != ""
}

// The steps come from a few seeds, since 200 generated sessions take minutes in a browser.
test "the figures always fit the grid, and drops always leave an estimate" {
  set_time_limit(120s)
  seed = each(0..12)
  build_up = if seed < 8 { BuildUp(1) } else { BuildUp(2 + seed % 2) }
  var rng = random.new(seed), is_held = false
  design = sketch(["011", "001", "00."], sizes: [30, 45, 400])
  assumed = Assumptions { outcome: :average, difference: 15.0, deviation: 10.0, alike, build_up }
  tab = open_plan(Plan { design, assumed })
  tab.click("What to drop")
  for _ in 0..24 {
    step = Step.all[rng.below(Step.all.size)]
    (row, month) = (1 + rng.below(3), 1 + rng.below(3))
    match step {
      :paint | :hold => if not is_held {
        tab.click(Brush.all[rng.below(Brush.all.size)].label)
        tab.hover(cell(row, month))
        tab.pointer_down()
        if step == :paint { tab.pointer_up() } else { is_held = true }
      }
      :let_go => if replace(edit is_held, false) { tab.pointer_up() }
      :escape => tab.press_in(cell(1, 1), "escape")
      :resize => enter(tab, field(row, "count"), "{1 + rng.below(10.pow(month + 1))}")
      :move_last_up => move_up(tab, tab.value(field(3, "name")), 2)
      :undo => tab.press_in(cell(1, 1), "ctrl+z")
      :drop => try_drops(tab)
    }

    expect_true_figures(tab, build_up)
  }
}
