#!/usr/bin/env -S python3 -B
"""A note sounds as its step is made, or never. This listens to what the page asks of Web Audio."""
import os
import time

from chromium import open_tab

# For each note, `notes` has its pitch, and whether the browser was letting the page sound just then.
LISTENER = """
window.notes = [];
const start = OscillatorNode.prototype.start;
OscillatorNode.prototype.start = function (when) {
  notes.push({ hertz: this.frequency.value, is_on_time: this.context.state == "running" });
  start.call(this, when);
};
"""


def open_lesson(by_touch):
    return open_tab(os.environ["SITE"], 375, 720, by_touch, LISTENER)


def new_notes(tab):
    """The pitches since the last call."""
    notes = tab.evaluate("notes.splice(0)")
    late = [note for note in notes if not note["is_on_time"]]
    assert not late, f"{len(late)} notes were saved up to sound later"
    return [note["hertz"] for note in notes]


def drag_amber_round(tab):
    """Goes three times round the left tray's corners, lets go, and gives each step's pitches."""
    card, tray = tab.box("[aria-label='Amber piece']"), tab.box(".tray-left")
    left, right = tray["left"] + 20, tray["right"] - 20
    top, bottom = tray["top"] + 20, tray["bottom"] - 20
    tab.point("down", card["x"] + 20, card["y"] + 20)
    steps = []
    for corner in [(left, top), (right, top), (right, bottom), (left, bottom)] * 3:
        tab.point("move", *corner)
        tab.evaluate("new Promise(requestAnimationFrame)")
        steps.append(new_notes(tab))
    tab.point("up", *corner)
    time.sleep(2)
    new_notes(tab)
    return steps


def two_drags(by_touch):
    with open_lesson(by_touch) as tab:
        tab.visit("/?puzzle=12")
        return drag_amber_round(tab), drag_amber_round(tab)


def test_only_a_first_drag_by_touch_is_silent():
    by_mouse, by_touch = two_drags(by_touch=False), two_drags(by_touch=True)
    assert all(len(step) == 2 for drag in by_mouse for step in drag), by_mouse
    assert not any(by_touch[0]), by_touch[0]
    assert by_touch[1] == by_mouse[1], (by_touch[1], by_mouse[1])


test_only_a_first_drag_by_touch_is_silent()
