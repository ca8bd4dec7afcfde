#!/usr/bin/env python3
"""Checks that the dashes which preview an offer are at full strength, away from the planner too.

It's a script because a page test can't read a computed style.
"""
import sys

sys.dont_write_bytecode = True
from page import child, open_page, open_song

# The opacity and the thickness of each dashed mark.
DASHES = """
const opacity = part => part ? getComputedStyle(part).opacity * opacity(part.parentElement) : 1;
window.dashes = (selector, width) => [...document.querySelectorAll(selector)]
  .map(mark => [opacity(mark), parseFloat(getComputedStyle(mark)[width])]);
"""

with open_page(DASHES) as tab:
    open_song(tab, {"words": "la", "tune": ["g"] * 16, "beats": 8,
                    "children": [child([60] * 8, False)] * 4})
    for selector, width in [(".grid .offered", "borderTopWidth"), (".offered polyline", "strokeWidth")]:
        marks = tab.run(f"dashes('{selector}', '{width}')")
        assert marks and all(opacity == 1 and px >= 2 for opacity, px in marks), (selector, marks)
