#!/usr/bin/env python3
"""Checks that every syllable of a tune can be read, on any screen and any belt.

It's a script because a page test can't measure letters.
"""
import sys

sys.dont_write_bytecode = True
from page import child, count, open_page, open_song, set_screen

# The syllables that are too small, or that spill out of their note, or whose note leaves its column.
UNREADABLE = """
const isInside = (inner, outer) => inner.left > outer.left - 1 && inner.right < outer.right + 1
  && inner.top > outer.top - 1 && inner.bottom < outer.bottom + 1;
window.unreadable = () => [...document.querySelectorAll('.note')].filter(note => {
  const letters = document.createRange(), box = note.getBoundingClientRect();
  letters.selectNodeContents(note);
  return parseFloat(getComputedStyle(note).fontSize) < 11
    || !isInside(letters.getBoundingClientRect(), box)
    || !isInside(box, note.parentElement.getBoundingClientRect());
}).map(note => note.textContent);

// The syllables that wrap, and leave one letter on a line by itself. A line may run across or down.
window.stranded = () => [...document.querySelectorAll('.note')].filter(note => {
  const side = getComputedStyle(note).writingMode == 'horizontal-tb' ? 'top' : 'left', lines = [];
  const texts = document.createTreeWalker(note, NodeFilter.SHOW_TEXT);
  while (texts.nextNode()) {
    [...texts.currentNode.data].forEach((char, at) => {
      const letter = document.createRange();
      letter.setStart(texts.currentNode, at);
      letter.setEnd(texts.currentNode, at + 1);
      if (char != "'") lines.push(Math.round(letter.getBoundingClientRect()[side]));
    });
  }
  return lines.length > 1 && lines.some(line => lines.indexOf(line) == lines.lastIndexOf(line));
}).map(note => note.textContent);
"""
WORDS = ["strengths", "a", "through", "there", "we", "please", "scratched", "walk"] * 2

with open_page(UNREADABLE) as tab:
    for beats in [16, 12, 8]:
        for turn, note in enumerate(["low_d", "low_e", "a", "d", "e"]):
            words = " ".join((WORDS[turn:] + WORDS)[:beats])
            open_song(tab, {"words": words, "tune": [note] * 16, "beats": 8,
                            "children": [child([60] * 8, False)] * 4})
            for width in [390, 375, 360, 320, 600, 800, 1130, 1366]:
                set_screen(tab, width, 800, is_mobile=True)
                assert count(tab, ".note") == beats
                bad = tab.run("unreadable()")
                assert not bad, f"{beats} beats on {note}, {width} wide: can't read {bad}"
                bad = tab.run("stranded()")
                assert not bad, f"{beats} beats on {note}, {width} wide: a letter is alone in {bad}"

    words = f"please stand who'd've twelfths there's {'sh' * 5}h {'m' * 16}"
    open_song(tab, {"words": words, "tune": ["a"] * 16, "beats": 8,
                    "children": [child([60] * 8, False)] * 4})
    for width in range(320, 1400, 5):
        set_screen(tab, width, 800, is_mobile=True)
        bad = tab.run("stranded()")
        assert not bad, f"{width} wide: a letter is alone in {bad}"
