#!/usr/bin/env python3
"""Opens the song with the most plans that there can be, and has them all worked out afresh.

Then it does the same for the plans whose way back takes longest to find in tune.
"""
import sys
import time

sys.dont_write_bytecode = True
from page import child, count, open_page, open_song, set_field, speeds, wait_for

PLANS = [{"harmony": 60, "start": start, "meeting": start + 1, "may_reverse": True}
         for start in range(0, 24, 2)]
BUSY = {"stet_version": 2, **child([60] * 24, True), "plans": PLANS}
LONGEST = {"harmony": 120, "start": 1, "meeting": 23, "may_reverse": True, "keeps_in_tune": True}
ASTRAY = {"stet_version": 2, **child([-83] + [60] * 19, True), "plans": [LONGEST]}
NAMED = {120, 100, 90, 80, 75, 72, 60, 45, 40, 30, 0, -30, -60, -90, -120}


def set_round(tab, beats):
    """Gives the milliseconds that it took."""
    began = time.perf_counter()
    set_field(tab, ".controls select", beats)
    wait_for(tab, f"all('.beat').length == {beats}")
    return (time.perf_counter() - began) * 1000


with open_page() as tab:
    open_song(tab, {"words": " ".join(["la"] * 16), "tune": ["g"] * 16, "beats": 24,
                    "children": [BUSY] * 4})
    for beats, waiting in [(8, 8), (24, 0)]:
        took = set_round(tab, beats)
        assert speeds(tab) == [60] * beats
        counts = [count(tab, kind) for kind in [".plan", ".waits", ".meeting", ".misfit"]]
        assert counts == [12, waiting, 12 - waiting, 4 if waiting else 0], counts
        print(f"a round of {beats}, with 48 plans: {took:.0f} ms")

    open_song(tab, {"words": " ".join(["ha"] * 16), "tune": ["g"] * 16, "beats": 20,
                    "children": [ASTRAY] * 4})
    took = set_round(tab, 24)
    routine = speeds(tab)
    assert routine[1:13] == [120] * 12 and set(routine[13:]) <= NAMED - {120}, routine
    assert (sum(routine) - 24 * 60) % 960 == 0 and count(tab, ".misfit") == 0, routine
    print(f"four of the longest searches in tune: {took:.0f} ms")
