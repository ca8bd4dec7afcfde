#!/usr/bin/env python3
"""Listens to the built page in real time, and checks that what's heard is what's shown.

Run it from the top of the project. It isn't in test/ because a busy machine would fail it.
"""
import base64
import json
import subprocess
import sys
import time

sys.dont_write_bytecode = True
from chromium import open_site

# This puts an analyser on whatever the page connects to the speakers.
EAR = """
const connect = AudioNode.prototype.connect;
AudioNode.prototype.connect = function (to) {
  window.ear = new AnalyserNode(this.context, { fftSize: 4096, smoothingTimeConstant: 0 });
  connect.call(this, ear);
  return connect.call(this, to);
};
window.pitch = () => {
  const levels = new Float32Array(ear.frequencyBinCount);
  ear.getFloatFrequencyData(levels);
  const loudest = Math.max(...levels);
  return loudest < -80 ? 0 : levels.indexOf(loudest) * ear.context.sampleRate / ear.fftSize;
};
"""


def child(speeds, is_on_belt):
    wish = {"harmony": 90, "start": 0, "meeting": 3, "may_reverse": True}
    return {"routine": {"speeds": speeds}, "limit": 120, "wish": wish, "is_on_belt": is_on_belt}


# Mia is alone on a belt of chimes at 440 Hz, and a beat lasts 1.2 seconds.
SONG = {
    "words": "la " * 8, "tune": ["a"] * 16, "timbre": "chime", "tempo": 50,
    "is_gran_heard": False, "beats": 8,
    "children": [child([60, 120, 0, -90, 30, 60, 60, 60], True)] + [child([60] * 8, False)] * 3,
}


def wait_for(tab, condition):
    deadline = time.time() + 15
    while not tab.run(condition):
        assert time.time() < deadline, f"gave up waiting for {condition}"
        time.sleep(0.01)


def expect_pitch(tab, hertz, what):
    heard = tab.run("pitch()")
    assert abs(heard - hertz) < 10, f"{what}: heard {heard} Hz, and not {hertz}"
    print(f"{what}: {heard:.0f} Hz")


def expect_on_beat(tab, beat, seconds_in, hertz, what):
    wait_for(tab, f"document.querySelector('.clock').textContent.includes('Beat {beat} of')")
    time.sleep(seconds_in)
    expect_pitch(tab, hertz, what)


def click(tab, selector):
    tab.run(f"document.querySelector({json.dumps(selector)}).click()")


subprocess.run(["stet", "build"], check=True)
with open_site("site/tmp/site", EAR) as tab:
    wait_for(tab, "!!document.querySelector('.play')")
    code = base64.urlsafe_b64encode(json.dumps(SONG).encode()).decode().rstrip("=")
    tab.run(f"location.hash = 'song={code}'")
    time.sleep(2)
    click(tab, ".play")
    expect_on_beat(tab, 1, 0.7, 440, "walking")
    expect_on_beat(tab, 2, 0.3, 880, "running")
    expect_on_beat(tab, 3, 0.9, 0, "riding")
    expect_on_beat(tab, 4, 0.5, 660, "running backward")
    expect_on_beat(tab, 5, 0.4, 220, "dawdling")

    click(tab, "[aria-label='Go to beat 2']")
    expect_on_beat(tab, 2, 0.3, 880, "after going back to the run")

    click(tab, "[aria-label='Go to beat 6']")
    tab.run("""for (const note of document.querySelectorAll('.tune [role=slider]'))
      note.dispatchEvent(new KeyboardEvent('keydown', { key: 'ArrowDown', bubbles: true }))""")
    expect_on_beat(tab, 8, 0.7, 392, "after lowering the tune")

    click(tab, ".play")
    time.sleep(1.5)
    expect_pitch(tab, 0, "paused")
