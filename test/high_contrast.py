#!/usr/bin/env -S python3 -B
"""The page can be read with forced colors, which a page test can't turn on."""
import itertools
from chromium import element, open_tab
from pictures import difference, looks

PLAINLY = 60  # Two looks that differ by this much are told apart at a glance.


def set_theme(tab, scheme, is_forced):
    features = {"prefers-color-scheme": scheme, "forced-colors": "active" if is_forced else "none"}
    tab.send("Emulation.setEmulatedMedia", features=[{"name": n, "value": v} for n, v in features.items()])


def open_every_kind_of_cell(tab):
    tab.open_example()
    tab.enter("#build-up", "3")
    for selector in ["[data-brush=unmeasured]", "#cell-0-0", "#cell-0-11", "[role=tab]:last-child"]:
        tab.run(f"{element(selector)}.click()")
        tab.settle()
    tab.wait_until(element(".cell.marked"))

    # The numbers differ from cell to cell, and would pass for a difference in how they're drawn.
    tab.run("document.querySelectorAll('.cell span').forEach(number => number.style.opacity = 0)")


def expect_all_different(tab, selectors):
    seen = [(selector, looks(tab, selector)[0]) for selector in selectors]
    for (first, look), (second, other) in itertools.combinations(seen, 2):
        assert difference(look, other) >= PLAINLY, f"{first} looks like {second}"


def check_kinds_of_cell(tab):
    plain = ":not(.unmeasured, .marked, :has(.progress))"
    kinds = [f".cell.usual{plain}", f".cell.new{plain}", ".cell.usual.unmeasured", ".cell.new.unmeasured"]
    expect_all_different(tab, kinds + [".cell:not(.marked):has(.progress)", ".cell.marked"])
    expect_all_different(tab, [".sample.usual", ".sample.new.unmeasured", ".sample:has(.progress)"])
    expect_all_different(tab, [f"[data-brush={brush}]" for brush in ["usual", "new", "unmeasured", "rollout"]])


def check_legend(tab):
    for kind in [".usual.unmeasured", ".new.unmeasured"]:
        styles = [
            tab.run(f"""[null, '::before'].map(part => getComputedStyle({element(name + kind)}, part))
                .map(style => [style.content, style.background, style.boxShadow])""")
            for name in [".cell", ".sample"]
        ]
        assert styles[0] == styles[1], f"the legend's {kind} doesn't match the grid's"


def check_marked_months(tab):
    underlined = tab.run("""[...document.querySelectorAll('.months .month')]
        .filter(month => getComputedStyle(month).borderBottomColor == getComputedStyle(month).color)
        .map(month => Number(month.textContent))""")
    assert underlined == list(range(2, 12)), f"the underlined months are {underlined}"


def check_nothing_vanishes(tab, scheme):
    """Whatever has a background and no words, anywhere on the page, still shows."""
    set_theme(tab, scheme, is_forced=False)
    names = tab.run("""[...document.querySelectorAll('.page :is(div, span, i)')].filter(part => {
        const { backgroundImage, backgroundColor } = getComputedStyle(part);
        const isPainted = backgroundImage != 'none' || backgroundColor != 'rgba(0, 0, 0, 0)';
        return part.toggleAttribute('data-wordless', isPainted && !part.textContent && part.checkVisibility());
    }).map(part => part.className)""")
    set_theme(tab, scheme, is_forced=True)
    shown = looks(tab, "[data-wordless]")
    hide = "document.querySelectorAll('[data-wordless]').forEach(part => part.style.visibility = '{}')"
    tab.run(hide.format("hidden"))
    for name, look, without in zip(names, shown, looks(tab, "[data-wordless]")):
        assert difference(look, without) >= PLAINLY / 2, f"'{name}' can't be seen"
    tab.run(hide.format(""))


def check_no_difference_is_lost(tab, scheme):
    """Any two cells that usually look different, if only in shade, still do."""
    set_theme(tab, scheme, is_forced=False)
    usual = looks(tab, ".cell")
    set_theme(tab, scheme, is_forced=True)
    forced = looks(tab, ".cell")
    for first, second in itertools.combinations(range(len(usual)), 2):
        wanted = min(difference(usual[first], usual[second]), PLAINLY) - 25
        assert difference(forced[first], forced[second]) >= wanted, f"cells {first} and {second} look alike"


with open_tab(1280, 1000) as tab:
    for scheme in ["light", "dark"]:
        set_theme(tab, scheme, is_forced=True)
        open_every_kind_of_cell(tab)
        check_nothing_vanishes(tab, scheme)
        check_no_difference_is_lost(tab, scheme)
        check_kinds_of_cell(tab)
        check_legend(tab)
        tab.open_example()
        check_marked_months(tab)
