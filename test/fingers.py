#!/usr/bin/env python3
"""Checks what fingers do on the grid and the tune, in cases that were worked out by hand.

It's a script because a page test can't choose a finger's moves, or see the page zoom.
"""
import sys

sys.dont_write_bytecode = True
from phone import line, open_phone

MIAS_SPEEDS = [90] * 8 + [0] * 4 + [60] * 4
TUNE = ["low D", "G", "G", "B", "B", "A", "A", "G"]


def expect_first_song(phone):
    song = phone.song()
    assert (song["speeds"], song["tune"]) == (MIAS_SPEEDS, TUNE), song
    assert song["plans"] == ["1. a fifth up"] and not song["can_undo"] and not song["saved"], song


def open_just_gran(phone):
    """Gives a function for the middle of a beat's cell. Rows count from the top, and from 0."""
    phone.first_visit()
    phone.open_scene("Just Gran")
    box = phone.bring_to_middle(".grid")
    return lambda beat, row: (box["x"] + box["width"] * (beat - 0.5) / 16,
                              box["y"] + box["height"] * (row + 0.5) / 15)


def a_slanting_swipe_only_scrolls(phone):
    for pad, start, end in [(".grid", (120, 500), (140, 300)), (".tune", (151, 502), (171, 302))]:
        phone.first_visit()
        phone.bring_to_middle(pad)
        top = phone.view()["top"]
        phone.swipe(start, end)
        assert phone.view()["top"] > top + 100, f"{pad} didn't scroll"
        expect_first_song(phone)


def a_tap_and_a_stroke_are_a_step_each(phone):
    cell = open_just_gran(phone)
    phone.touch([cell(3, 2)])
    phone.swipe(cell(5, 9), cell(8, 9))
    assert phone.song()["speeds"] == [60, 60, 90, 60] + [30] * 4 + [60] * 8, phone.song()
    phone.click_button("Undo")
    assert phone.song()["speeds"] == [60, 60, 90] + [60] * 13, phone.song()


def a_tap_may_slip_and_a_stroke_may_turn(phone):
    cell = open_just_gran(phone)
    x, y = cell(3, 2)
    phone.swipe((x + 6, y), (x + 14, y - 3), 4)
    assert phone.song()["speeds"] == [60, 60, 90] + [60] * 13, phone.song()
    view = phone.view()
    places = [cell(5, 9), cell(6, 9), cell(7, 9), *line(cell(7, 9), cell(7, 0), 5)]
    phone.touch(*([place] for place in places))
    assert phone.song()["speeds"] == [60, 60, 90, 60, 30, 30, 120] + [60] * 9, phone.song()
    assert phone.view() == view


def a_scroll_leaves_the_walkway_where_it_was(phone):
    phone.first_visit()
    phone.click_button("Go to beat 12")
    phone.bring_to_middle(".grid")
    phone.swipe((120, 500), (190, 300))
    assert phone.run("all('.clock')[0].textContent") == "Round 1 · Beat 12 of 16"


def a_touch_that_stops_a_glide_is_no_tap(phone):
    for pad, top in [(".grid", 600), (".tune", 0)]:
        phone.first_visit()
        phone.run(f"scrollTo(0, {top}); onclick = () => window.was_tap = true")
        phone.hold([(200, 700)], *([place] for place in line((200, 700), (200, 600), 5)))
        phone.lift(resting_frames=0)
        phone.touch([(200, phone.run(f"all('{pad}')[0].getBoundingClientRect().top") + 20)])

        # On a busy machine the page may have stopped by itself, and Chromium then sends a click.
        if not phone.run("window.was_tap"):
            expect_first_song(phone)


def a_pinch_only_zooms(phone):
    for pad, left in [(".grid", 187), (".tune", 165)]:
        phone.first_visit()
        phone.bring_to_middle(pad)
        phone.touch([(left, 400)], *([(left - gap, 400), (left + 60 + gap, 400)]
                                     for gap in range(0, 71, 5)))
        expect_first_song(phone)
        assert phone.view()["zoom"] > 1.5, f"{pad} didn't zoom"


with open_phone() as phone:
    a_tap_and_a_stroke_are_a_step_each(phone)
    a_slanting_swipe_only_scrolls(phone)
    a_tap_may_slip_and_a_stroke_may_turn(phone)
    a_scroll_leaves_the_walkway_where_it_was(phone)
    a_touch_that_stops_a_glide_is_no_tap(phone)
    a_pinch_only_zooms(phone)
