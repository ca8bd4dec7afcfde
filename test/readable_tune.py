#!/usr/bin/env python3
"""Checks that every syllable of a tune can be read, on any screen and any belt.

It's a script because a page test can't measure letters.
"""
import os
import sys

sys.dont_write_bytecode = True
from chromium import open_site
from listening import child, open_song

# The syllables that are too small, or that spill out of their note, or whose note leaves its column.
UNREADABLE = """
const isInside = (inner, outer) => inner.left > outer.left - 1 && inner.right < outer.right + 1
  && inner.top > outer.top - 1 && inner.bottom < outer.bottom + 1;
window.unreadable = () => [...document.querySelectorAll('.note')].filter(note => {
  const letters = document.createRange(), box = note.getBoundingClientRect();
  letters.selectNodeContents(note);
  return parseFloat(getComputedStyle(note).fontSize) < 11
    || !isInside(letters.getBoundingClientRect(), box)
    || !isInside(box, note.parentElement.getBoundingClientRect());
}).map(note => note.textContent);
"""
WORDS = ["strengths", "a", "through", "there", "we", "please", "scratched", "walk"] * 2

with open_site(os.environ["SITE"], UNREADABLE) as tab:
    for beats in [16, 12, 8]:
        for turn, note in enumerate(["low_d", "low_e", "a", "d", "e"]):
            words = " ".join((WORDS[turn:] + WORDS)[:beats])
            open_song(tab, {"words": words, "tune": [note] * 16, "beats": 8,
                            "children": [child([60] * 8, False)] * 4})
            for width in [390, 360, 600, 800, 1130, 1366]:
                tab.call("Emulation.setDeviceMetricsOverride", width=width, height=800,
                         deviceScaleFactor=1, mobile=True)
                assert tab.run("document.querySelectorAll('.note').length") == beats
                bad = tab.run("unreadable()")
                assert not bad, f"{beats} beats on {note}, {width} wide: can't read {bad}"
