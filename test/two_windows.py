#!/usr/bin/env python3
"""A busy window doesn't see another's saves, which only a real browser shows."""
import os
import sys
import time

sys.dont_write_bytecode = True
import chromium
from chromium import Window, item, one_more

LAMP = [item(1, "Lamp", "product", [[2, 2], [3, 1]]), item(2, "Arm", "assembly"), item(3, "Shade")]


def open_two(browser):
    slow = Window(browser)
    slow.load(LAMP)
    quick = Window(browser)
    for window in [slow, quick]:
        window.show_shelves()
    return slow, quick


def press_and_stall_and_press(window, name):
    """The second press is taken before the window has had a moment to hear of anything else."""
    press = f"{one_more(name)}.click();"
    window.run(press)
    window.rest()
    return window.begin(f"for (const end = Date.now() + 3000; Date.now() < end;); {press}")


def each_press_is_kept_or_its_window_says_not(browser):
    slow, quick = open_two(browser)
    finish = press_and_stall_and_press(slow, "Arm")
    time.sleep(1)
    quick.run(f"{one_more('Shade')}.click()")
    finish()
    for window in [slow, quick]:
        window.rest()

    for window, name, presses in [(slow, "Arm", 2), (quick, "Shade", 1)]:
        assert slow.count(name) == quick.count(name)
        is_told = window.says("An edit made in this window wasn't kept")
        assert (window.count(name) < presses) == is_told, (name, window.count(name), is_told)


def a_press_is_told_of_when_its_window_has_closed(browser):
    slow, quick = open_two(browser)
    finish = press_and_stall_and_press(slow, "Arm")
    time.sleep(1)
    quick.run(f"{one_more('Shade')}.click()")
    quick.close()
    finish()
    slow.rest()
    assert (slow.count("Arm") + slow.count("Shade") < 3) == slow.says("wasn't kept")


def presses_in_turn_are_all_kept(browser):
    windows = open_two(browser)
    for window in windows * 3:
        window.run(f"{one_more('Arm')}.click()")
        for each in windows:
            each.rest()
    for window in windows:
        assert window.count("Arm") == 6 and not window.says("wasn't kept")


for test in [
    each_press_is_kept_or_its_window_says_not,
    a_press_is_told_of_when_its_window_has_closed,
    presses_in_turn_are_all_kept,
]:
    with chromium.start(os.environ["SITE"]) as browser:
        test(browser)
