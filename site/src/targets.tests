import test_tabs { css, open_tab }
import ./driving { enter, open_drops, shared_paragraph }
import ./reading { cell, chance, figures, outcome }

with test_tabs

// Each rate gives the example a power that's about 0.02 short of the target.
test "nowhere on the page is a power rounded up to a target that it misses" {
  set_time_limit(120s)
  for (target, rate, shown) in [
    ("80%", "38.212", "79.9%"),
    ("85%", "38.796", "84.9%"),
    ("90%", "39.532", "89.9%"),
    ("95%", "40.624", "94.9%"),
  ] {
    tab = open_tab("/", browser: target)
    tab.type("Target power", target)
    enter(tab, "With new care (%)", rate)
    expect chance(tab) == shown and tab.is_visible("Falls short of the target of {target} power")

    // This cell holds next to nothing.
    tab.hover(cell(1, 8))
    expect tab.has_text(css(".readout"), "the power is {shown}.")

    open_drops(tab)
    expect tab.has_text(css(".drops .advice"), "The power is already below {target}")
    tab.type("How many to drop", "1")
    expect outcome(tab)[0] == "{shown} → {shown}"

    expect shared_paragraph(tab).contains("has {shown} power")

    tab.click("Layouts")
    expect tab.texts(css(".choice .short"))[0] == "{shown} power"
    tab.close()
  }
}

test "the smallest detectable improvement meets the target when it's entered" {
  tab = open_tab("/")
  points = figures(tab)[3].cut(' ').0.to_float() else panic("it's a number")
  enter(tab, "With new care (%)", (30.0 + points).to_fixed(2))
  expect tab.is_visible("Meets the target of 80% power")
}
