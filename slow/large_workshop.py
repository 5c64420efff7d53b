#!/usr/bin/env python3
"""Counts in two windows of a workshop of 2,000 items. Run `stet build`, and then this."""
import pathlib
import sys
import time

TOP = pathlib.Path(__file__).resolve().parent.parent
sys.dont_write_bytecode = True
sys.path.append(str(TOP / "test"))
import chromium
from chromium import Window, control, item, one_more

ITEMS = (
    [item(1 + n, f"Product {n}", "product", [[201 + (n * 4 + at) % 300, 1] for at in range(5)]) for n in range(200)]
    + [item(201 + n, f"Assembly {n}", "assembly", [[501 + (n * 5 + at) % 1500, 2] for at in range(10)]) for n in range(300)]
    + [item(501 + n, f"Part {n}", stock=n) for n in range(1500)]
)
ORDERS = [
    {"id": 1 + n, "name": f"Customer {n}", "wants": [[1 + (n + at * 7) % 200, 1] for at in range(3)]}
    for n in range(100)
]


def aim_at(window, name):
    """Returns the point on the screen where the item's + is."""
    window.show_shelves()
    window.run("document.querySelector('.shelves input').focus()")
    window.send("Input.insertText", text=name)()
    window.wait_for(control(f"{name} on the shelf"))
    window.rest()
    window.run(f"{one_more(name)}.scrollIntoView({{ block: 'center' }})")
    window.rest()
    box = window.run(f"{one_more(name)}.getBoundingClientRect().toJSON()")
    return {"x": box["x"] + box["width"] / 2, "y": box["y"] + box["height"] / 2}


def press(window, point):
    """It doesn't wait for the page, as a hand wouldn't."""
    for kind in ["mousePressed", "mouseReleased"]:
        window.send("Input.dispatchMouseEvent", type=kind, button="left", clickCount=1, **point)


with chromium.start(TOP / "site/tmp/site") as browser:
    first = Window(browser)
    first.load(ITEMS, ORDERS)
    second = Window(browser)
    at_assembly, at_part = aim_at(first, "Assembly 299"), aim_at(second, "Part 1479")
    for window, point in [(first, at_assembly), (first, at_assembly), (second, at_part)]:
        press(window, point)
        time.sleep(1)
    for window in [first, second] * 2:
        window.rest()

    for window, name, whole in [(first, "Assembly 299", 2), (second, "Part 1479", 1480)]:
        is_told = window.says("An edit made in this window wasn't kept")
        print(f"{name} is at {window.count(name)} of {whole}, and its window told of a loss: {is_told}")
        assert (window.count(name) < whole) == is_told
