#!/usr/bin/env python3
"""Listens to the built page in real time, and checks that what's heard is what's shown.

Run it from the top of the project. It isn't in test/ because a busy machine would fail it.
"""
import subprocess
import sys
import time

sys.dont_write_bytecode = True
sys.path.insert(0, "test")
from listening import EAR, expect_pitch
from page import child, click, click_button, open_page, open_song, wait_for

# Mia is alone on a belt of chimes at 440 Hz, and a beat lasts 1.2 seconds.
SONG = {
    "words": "la " * 8, "tune": ["a"] * 16, "timbre": "chime", "tempo": 50,
    "is_gran_heard": False, "beats": 8,
    "children": [child([60, 120, 0, -90, 30, 60, 60, 60], True)] + [child([60] * 8, False)] * 3,
}


def expect_on_beat(tab, beat, seconds_in, hertz, what):
    wait_for(tab, f"document.querySelector('.clock').textContent.includes('Beat {beat} of')")
    time.sleep(seconds_in)
    expect_pitch(tab, hertz, what)


subprocess.run(["stet", "build"], check=True)
with open_page(EAR, folder="site/tmp/site") as tab:
    open_song(tab, SONG)
    time.sleep(2)
    click(tab, ".play")
    expect_on_beat(tab, 1, 0.7, 440, "walking")
    expect_on_beat(tab, 2, 0.3, 880, "running")
    expect_on_beat(tab, 3, 0.9, 0, "riding")
    expect_on_beat(tab, 4, 0.5, 660, "running backward")
    expect_on_beat(tab, 5, 0.4, 220, "dawdling")

    click_button(tab, "Go to beat 2")
    expect_on_beat(tab, 2, 0.3, 880, "after going back to the run")

    click_button(tab, "Go to beat 6")
    tab.run("""for (const note of document.querySelectorAll('.tune [role=slider]'))
      note.dispatchEvent(new KeyboardEvent('keydown', { key: 'ArrowDown', bubbles: true }))""")
    expect_on_beat(tab, 8, 0.7, 392, "after lowering the tune")

    click(tab, ".play")
    time.sleep(1.5)
    expect_pitch(tab, 0, "paused")

# With slow headphones, and the page's own timers. This notes where the cursor is at each frame.
SLOW_HEADPHONES = """
Object.defineProperty(AudioContext.prototype, 'outputLatency', { get: () => 0.3 });
window.watchAfter = async selector => {
  document.querySelector(selector).click();
  const start = performance.now(), frames = [];
  while (performance.now() < start + 2000) {
    await new Promise(requestAnimationFrame);
    const percent = parseFloat(document.querySelector('.grid .cursor').style.left);
    frames.push([(performance.now() - start) / 1000, percent]);
  }
  return frames;
};
"""
with open_page(SLOW_HEADPHONES, folder="site/tmp/site") as tab:
    open_song(tab, {**SONG, "tempo": 120})
    time.sleep(2)
    for button in [".play", "[aria-label='Go to beat 5']"]:
        frames = tab.run(f'watchAfter("{button}")')
        places = [place for _, place in frames]
        assert places == sorted(places), f"after {button}, the picture went backward"
        waited = next(seconds for seconds, place in frames if place > places[0])
        assert 0.25 < waited < 0.6, f"after {button}, the picture waited {waited:.2f} s"
        print(f"after {button}: waited {waited:.2f} s")
