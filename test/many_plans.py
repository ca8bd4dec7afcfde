#!/usr/bin/env python3
"""Opens the song with the most plans that there can be, and has them all worked out afresh."""
import os
import sys

sys.dont_write_bytecode = True
from chromium import open_site
from listening import child, open_song, wait_for

PROBES = """
window.count = selector => document.querySelectorAll(selector).length;
window.speeds = () => [...document.querySelectorAll('.beat')].map(beat => +beat.ariaValueNow);
window.choose = (selector, value) => {
  const field = document.querySelector(selector), began = performance.now();
  field.value = value;
  field.dispatchEvent(new Event('change', { bubbles: true }));
  return new Promise(done => setTimeout(() => done(performance.now() - began)));
};
"""
PLANS = [{"harmony": 60, "start": start, "meeting": start + 1, "may_reverse": True}
         for start in range(0, 24, 2)]
BUSY = {"stet_version": 2, **child([60] * 24, True), "plans": PLANS}

with open_site(os.environ["SITE"], PROBES) as tab:
    open_song(tab, {"words": " ".join(["la"] * 16), "tune": ["g"] * 16, "beats": 24,
                    "children": [BUSY] * 4})
    for beats, waiting in [(8, 8), (24, 0)]:
        took = tab.run(f"choose('.controls select', {beats})")
        wait_for(tab, f"count('.beat') == {beats}")
        assert tab.run("speeds()") == [60] * beats
        counts = tab.run("['.plan', '.waits', '.meeting', '.misfit'].map(count)")
        assert counts == [12, waiting, 12 - waiting, 4 if waiting else 0], counts
        print(f"a round of {beats}, with 48 plans: {took:.0f} ms")
