#!/usr/bin/env -S python3 -B
"""Only the mouse's left button drags. A page test can't hold the right one down."""
import os

from chromium import open_tab


def middle(tab, selector):
    box = tab.box(selector)
    return box["x"] + box["width"] / 2, box["y"] + box["height"] / 2


def drag(tab, button, start, end):
    """Goes from the middle of one element to the middle of another, and lets go."""
    start, end = middle(tab, start), middle(tab, end)
    for step, point in [("down", start), ("move", end), ("up", end)]:
        tab.point(step, *point, button=button)
        tab.evaluate("new Promise(requestAnimationFrame)")


def count(tab, selector):
    return tab.evaluate(f"document.querySelectorAll('{selector}').length")


def gauges(tab):
    texts = tab.evaluate("[...document.querySelectorAll('.gauge')].map(it => it.textContent)")
    return [text.split(" squares")[0] for text in texts]


def left_socket(number):
    return f".tray-left .socket:nth-of-type({number})"


def test_a_card(tab, button):
    tab.visit("/?puzzle=1")
    drag(tab, button, "[aria-label='Amber piece']", left_socket(5))
    assert count(tab, ".pair") == (1 if button == "left" else 0), button


def test_a_piece_in_its_tray(tab, button):
    tab.visit("/?puzzle=1")
    for key in ["a", "ArrowLeft", "ArrowUp", "r", "Enter"]:
        tab.press(key)
    tab.wait_until("document.querySelector('.advice').textContent == '1 pair to go.'")
    drag(tab, button, left_socket(1), left_socket(4))
    is_untouched = count(tab, ".held") == 0 and gauges(tab) == ["4 of 7", "3 of 8"]
    assert is_untouched == (button == "right"), (button, gauges(tab))


def test_the_makers_grid(tab, button):
    tab.visit("/?make")
    drag(tab, button, ".sheet-left .blank:nth-of-type(1)", ".sheet-left .blank:nth-of-type(4)")
    assert count(tab, ".painting .square") == (4 if button == "left" else 0), button


# Each is tried with the left button too, to show that the drag itself is sound.
for test in [test_a_card, test_a_piece_in_its_tray, test_the_makers_grid]:
    for button in ["right", "left"]:
        with open_tab(os.environ["SITE"], 1280, 800, by_touch=False) as tab:
            test(tab, button)
