#!/usr/bin/env -S python3 -B
"""The touch that stops the page after a flick changes nothing. A page test's page never glides."""
import time
from chromium import element, open_tab

STATE = "[localStorage.plan, ...[...document.querySelectorAll('input')].map(field => field.value)]"


def touch(tab, kind, *points, **more):
    tab.send("Input.dispatchTouchEvent", type=kind, touchPoints=[{"x": x, "y": y} for x, y in points], **more)


def flick(tab):
    start = time.time()
    touch(tab, "touchStart", (3, 700), timestamp=start)
    for step in range(1, 6):
        touch(tab, "touchMove", (3, 700 - 40 * step), timestamp=start + 0.01 * step)
    touch(tab, "touchEnd", timestamp=start + 0.05)


def tap(tab, x):
    touch(tab, "touchStart", (x, 400))
    touch(tab, "touchEnd")
    tab.settle()


def check(tab, selector):
    tab.open_example()
    if selector == "#drop-count":
        tab.run("document.querySelectorAll('[role=tab]')[1].click()")
        tab.wait_until(element(selector))

    # It's made so tall that it's under the finger wherever the page has got to.
    x = tab.run(f"""{{
        const control = {element(selector)};
        control.style.height = '20000px';
        control.closest('.sheet')?.style.setProperty('--cell-height', '20000px');
        control.scrollIntoView();
        addEventListener('pointerdown', event => window.isOnTarget = event.target == control);
        addEventListener('touchstart', event => window.wasGliding = !event.cancelable, {{ passive: false }});
        const box = control.getBoundingClientRect();
        box.x + box.width / 2;
    }}""")
    tab.settle()
    before = tab.run(STATE)
    flick(tab)
    tap(tab, x)

    # On a busy machine, the glide may be over before the finger lands.
    if not tab.run("wasGliding && isOnTarget"):
        return False
    assert tab.run(STATE) == before, f"stopping the page changed {selector}"
    time.sleep(0.6)
    tap(tab, x)
    assert tab.run(STATE) != before, f"the next tap didn't change {selector}"
    return True


with open_tab(390, 800, is_phone=True) as tab:
    for selector in ["[aria-label='ICC slider']", "[aria-label='CAC slider']", "#drop-count", "#cell-0-0"]:
        assert any(check(tab, selector) for _ in range(10)), "the page never glided"
