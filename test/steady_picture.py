#!/usr/bin/env python3
"""Delays the built page's sound, and checks that the picture waits for it and never goes back.

The script holds the clock (held_clock.js), so nothing here depends on how fast the machine is.
"""
import os
import sys

sys.dont_write_bytecode = True
from chromium import open_site
from holding import HELD_CLOCK, catch_up, open_with_tape, shown_beats, shown_by_itself
from listening import child, click

SONG = {"words": "la " * 8, "tune": ["a"] * 16, "timbre": "chime", "tempo": 120, "beats": 8,
        "children": [child([60] * 8, True)] * 4}

# Every step waits for the page to ask after its sound, so it's made to ask sooner.
HURRY = """
const setTimer = setTimeout;
window.setTimeout = (wake, ms, ...rest) => setTimer(wake, Math.min(ms, 10), ...rest);
"""


def watch(tab, seconds):
    """Where the picture is now, and after each tenth of a second. It must never go backward."""
    shown = [shown_beats(tab)]
    catch_up(tab)
    shown.append(shown_beats(tab))
    for _ in range(round(seconds * 10)):
        shown.append(shown_by_itself(tab, "pass(0.1)"))
        catch_up(tab)
        shown.append(shown_beats(tab))
    assert shown == sorted(shown), f"the picture went backward: {shown}"
    return shown[1::2]


def expect_wait(tab, cue, delay, what, tempo=120):
    """The picture stays at its cue for as long as the sound is delayed, and then goes on with it."""
    for tenths, shown in enumerate(watch(tab, delay + 0.2)):
        heard = cue + max(tenths / 10 - delay, 0) * tempo / 60
        assert abs(shown - heard) < 0.08, f"{what}: shown at {shown:.2f}, and heard at {heard:.2f}"
    print(f"{what}: waited {delay} s")


with open_site(os.environ["SITE"], HURRY + HELD_CLOCK) as tab:
    open_with_tape(tab, SONG)
    tab.run("latency = 0.3")
    click(tab, ".play")
    expect_wait(tab, 0, 0.3, "Play on slow headphones")
    click(tab, "[aria-label='Go to beat 5']")
    expect_wait(tab, 4, 0.3, "going to a beat on slow headphones")
