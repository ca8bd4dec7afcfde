#!/usr/bin/env python3
"""Opens the song with the most plans that there can be, and has them all worked out afresh.

Then it does the same for the plans whose way back takes longest to find in tune.
"""
import os
import sys

sys.dont_write_bytecode = True
from chromium import open_site
from listening import child, open_song, wait_for

PROBES = """
window.count = selector => document.querySelectorAll(selector).length;
window.speeds = () => [...document.querySelectorAll('.beat')].map(beat => +beat.ariaValueNow);
window.choose = (selector, value) => {
  const field = document.querySelector(selector), began = performance.now();
  field.value = value;
  field.dispatchEvent(new Event('change', { bubbles: true }));
  return new Promise(done => setTimeout(() => done(performance.now() - began)));
};
"""
PLANS = [{"harmony": 60, "start": start, "meeting": start + 1, "may_reverse": True}
         for start in range(0, 24, 2)]
BUSY = {"stet_version": 2, **child([60] * 24, True), "plans": PLANS}
LONGEST = {"harmony": 120, "start": 1, "meeting": 23, "may_reverse": True, "keeps_in_tune": True}
ASTRAY = {"stet_version": 2, **child([-83] + [60] * 19, True), "plans": [LONGEST]}
NAMED = {120, 100, 90, 80, 75, 72, 60, 45, 40, 30, 0, -30, -60, -90, -120}

with open_site(os.environ["SITE"], PROBES) as tab:
    open_song(tab, {"words": " ".join(["la"] * 16), "tune": ["g"] * 16, "beats": 24,
                    "children": [BUSY] * 4})
    for beats, waiting in [(8, 8), (24, 0)]:
        took = tab.run(f"choose('.controls select', {beats})")
        wait_for(tab, f"count('.beat') == {beats}")
        assert tab.run("speeds()") == [60] * beats
        counts = tab.run("['.plan', '.waits', '.meeting', '.misfit'].map(count)")
        assert counts == [12, waiting, 12 - waiting, 4 if waiting else 0], counts
        print(f"a round of {beats}, with 48 plans: {took:.0f} ms")

    open_song(tab, {"words": " ".join(["ha"] * 16), "tune": ["g"] * 16, "beats": 20,
                    "children": [ASTRAY] * 4})
    took = tab.run("choose('.controls select', 24)")
    wait_for(tab, "count('.beat') == 24")
    speeds = tab.run("speeds()")
    assert speeds[1:13] == [120] * 12 and set(speeds[13:]) <= NAMED - {120}, speeds
    assert (sum(speeds) - 24 * 60) % 960 == 0 and tab.run("count('.misfit')") == 0, speeds
    print(f"four of the longest searches in tune: {took:.0f} ms")
