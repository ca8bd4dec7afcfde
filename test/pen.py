#!/usr/bin/env python3
"""Checks that a pen draws as soon as it's down, and that its stroke is saved only when it lifts.

It's a script because a page test has no pen.
"""
import json
import sys

sys.dont_write_bytecode = True
from page import box_of
from phone import open_phone

HALF_SPEED_ROW = 9


def pen(phone, event, beat):
    box = box_of(phone.tab, ".grid")
    phone.tab.call("Input.dispatchMouseEvent", type=event, pointerType="pen", button="left",
                   buttons=0 if event == "mouseReleased" else 1, clickCount=1,
                   x=box["x"] + box["width"] * (beat - 0.5) / 16,
                   y=box["y"] + box["height"] * (HALF_SPEED_ROW + 0.5) / 15)
    phone.run("frames_pass(2)")
    return phone.song()


with open_phone() as phone:
    phone.bring_to_middle(".grid")
    rest = [0] * 4 + [60] * 4
    drawn = [90] + [30] * 4 + [90] * 3 + rest

    song = pen(phone, "mousePressed", 2)
    assert song["speeds"] == [90, 30] + [90] * 6 + rest, song
    song = pen(phone, "mouseMoved", 5)
    assert song["speeds"] == drawn and not song["saved"], song
    song = pen(phone, "mouseReleased", 5)
    assert song["speeds"] == drawn and not song["plans"], song
    assert json.loads(dict(song["saved"])["song"])["children"][0]["routine"]["speeds"] == drawn, song

    phone.click_button("Undo")
    song = phone.song()
    assert song["speeds"] == [90] * 8 + rest, song
    assert song["plans"] == ["1. a fifth up"] and not song["can_undo"], song
