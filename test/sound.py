#!/usr/bin/env -S python3 -B
"""A note sounds as its step is made, or never. This listens to what the page asks of Web Audio."""
import os
import time

from chromium import open_tab

# For each note, `notes` has its pitch, and whether the browser was letting the page sound just then.
# `peak` gives the loudest that the page has been since `listen`, for two thirds of a second.
LISTENER = """
window.notes = [];
const connect = AudioNode.prototype.connect;
AudioNode.prototype.connect = function (next) {
  window.audio = this.context;
  audio.ear ??= new GainNode(audio);
  if (next == audio.destination) connect.call(this, audio.ear);
  return connect.call(this, next);
};
let analyser;
window.listen = () => connect.call(audio.ear, analyser = new AnalyserNode(audio, { fftSize: 32768 }));
window.peak = () => {
  const samples = new Float32Array(analyser.fftSize);
  analyser.getFloatTimeDomainData(samples);
  return Math.max(...samples.map(Math.abs));
};
const start = OscillatorNode.prototype.start;
OscillatorNode.prototype.start = function (when) {
  notes.push({ hertz: this.frequency.value, is_on_time: this.context.state == "running" });
  start.call(this, when);
};
"""
UNDO = "[...document.querySelectorAll('button')].find(it => it.innerText == 'Undo').click()"


def open_lesson(by_touch):
    return open_tab(os.environ["SITE"], 375, 720, by_touch, LISTENER)


def new_notes(tab):
    """The pitches since the last call."""
    notes = tab.evaluate("notes.splice(0)")
    late = [note for note in notes if not note["is_on_time"]]
    assert not late, f"{len(late)} notes were saved up to sound later"
    return [note["hertz"] for note in notes]


def drag_amber_round(tab):
    """Goes three times round the left tray's corners, lets go, and gives each step's pitches."""
    card, tray = tab.box("[aria-label='Amber piece']"), tab.box(".tray-left")
    left, right = tray["left"] + 20, tray["right"] - 20
    top, bottom = tray["top"] + 20, tray["bottom"] - 20
    tab.point("down", card["x"] + 20, card["y"] + 20)
    steps = []
    for corner in [(left, top), (right, top), (right, bottom), (left, bottom)] * 3:
        tab.point("move", *corner)
        tab.evaluate("new Promise(requestAnimationFrame)")
        steps.append(new_notes(tab))
    tab.point("up", *corner)
    time.sleep(2)
    new_notes(tab)
    return steps


def two_drags(by_touch):
    with open_lesson(by_touch) as tab:
        tab.visit("/?puzzle=12")
        return drag_amber_round(tab), drag_amber_round(tab)


def test_only_a_first_drag_by_touch_is_silent():
    by_mouse, by_touch = two_drags(by_touch=False), two_drags(by_touch=True)
    assert all(len(step) == 2 for drag in by_mouse for step in drag), by_mouse
    assert not any(by_touch[0]), by_touch[0]
    assert by_touch[1] == by_mouse[1], (by_touch[1], by_mouse[1])


def test_no_note_outlasts_an_interruption():
    """A call or another app can stop a page's sound at any time, even in the middle of a tune."""
    step, chord = ["a"], ["a", "ArrowLeft", "ArrowUp", "r", "Enter"]
    fanfare = chord + ["b", "ArrowLeft", "ArrowDown", "r", "Enter"]
    for keys in [step, chord, fanfare]:
        with open_lesson(by_touch=False) as tab:
            tab.visit("/?puzzle=1")
            for key in keys:
                tab.press(key)
            assert new_notes(tab), keys
            tab.evaluate("audio.suspend()")
            time.sleep(0.5)
            tab.evaluate("listen(), audio.resume()")
            time.sleep(0.5)
            assert tab.evaluate("peak()") == 0, f"{keys} went on sounding after an interruption"

            # If the browser doesn't start the sound again by itself, the next move does.
            tab.evaluate("audio.suspend()")
            tab.evaluate(UNDO)
            tab.press("b")
            tab.wait_until("audio.state == 'running'")
            tab.press("r")
            assert new_notes(tab), keys
            tab.wait_until("peak() > 0")


test_only_a_first_drag_by_touch_is_silent()
test_no_note_outlasts_an_interruption()
