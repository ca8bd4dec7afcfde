#!/usr/bin/env python3
"""Checks that an arrow with Alt, Ctrl or Meta is left to the browser, wherever the focus is.

It's a script because a page test can't see whether a key's default was prevented.
"""
import sys

sys.dont_write_bytecode = True
from page import CAN_UNDO, open_page, wait_for

# Presses each arrow on all that can have the focus, and names the controls that kept one. Stet's
# menu opens on Up or Down whatever else is held, before any handler of the page's is run.
TAKERS = """
window.takers = held => [...document.querySelectorAll('[tabindex], button, input, select')]
  .filter(control => ['ArrowLeft', 'ArrowDown', 'ArrowRight', 'ArrowUp'].some(key => {
    if (control.ariaHasPopup && ['ArrowDown', 'ArrowUp'].includes(key)) return false;
    control.focus();
    return !control.dispatchEvent(
      new KeyboardEvent('keydown', { key, ...held, bubbles: true, cancelable: true }));
  }))
  .map(control => control.ariaLabel ?? control.textContent);
"""

with open_page(TAKERS) as tab:
    for held in ["altKey", "ctrlKey", "metaKey"]:
        for shift in ["false", "true"]:
            takers = tab.run(f"takers({{ {held}: true, shiftKey: {shift} }})")
            assert not takers, f"an arrow with {held} is kept by {takers}"
    assert not tab.run(CAN_UNDO), "the song was changed"

    assert {"Beat 1", "Note 2, mo"} <= set(tab.run("takers({})"))
    wait_for(tab, CAN_UNDO)
