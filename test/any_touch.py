#!/usr/bin/env python3
"""Touches the grid and the tune in many ways, and lets Chromium say what each touch was.

If the page moved, nothing has changed: not the song, what's saved, or what can be undone or redone.
Nor has it if there were two fingers, wherever and whenever the second landed. So that ignoring every
finger won't pass, one that goes straight across must draw, and two that spread must zoom.
"""
import math
import random
import sys

sys.dont_write_bytecode = True
from phone import line, open_phone

rng = random.Random(1)


def away(place, pixels, degrees):
    """0 degrees is to the right, and 90 is down."""
    return (place[0] + pixels * math.cos(math.radians(degrees)),
            place[1] + pixels * math.sin(math.radians(degrees)))


def place_in(box):
    return (box["x"] + box["width"] * rng.uniform(0.3, 0.7),
            box["y"] + box["height"] * rng.uniform(0.1, 0.9))


def one_finger(start, *legs):
    places = [start]
    for pixels, degrees, moves in legs:
        places += line(places[-1], away(places[-1], pixels, degrees), moves)
    return [[place] for place in places]


def upright(slant):
    return rng.choice([90, 270]) + rng.uniform(-slant, slant)


def level(slant):
    return rng.choice([0, 180]) + rng.uniform(-slant, slant)


def swipe(box):
    return one_finger(place_in(box), (70, upright(50), rng.choice([2, 6, 14])))


def hooked_swipe(box):
    """It slips sideways, by less than makes the browser give up on scrolling."""
    return one_finger(place_in(box), (rng.uniform(4, 14.5), level(10), 3), (90, upright(20), 2))


def stroke(box):
    return one_finger(place_in(box), (70, level(40), rng.choice([1, 3, 10])))


def beside(place, box):
    """Where another finger lands, which is on the pad or off it."""
    return rng.choice([away(place, 50, level(60)), (place[0] + 20, box["bottom"] + 30)])


def spread(first, second, gaps):
    """Two fingers move apart. Either of them may stay still."""
    degrees = math.degrees(math.atan2(second[1] - first[1], second[0] - first[0]))
    share = rng.choice([0, 0.5, 1])
    return [[away(first, -gap * share, degrees), away(second, gap * (1 - share), degrees)]
            for gap in gaps]


def two_fingers(box, gaps):
    place = place_in(box)
    first, second = rng.sample([place, beside(place, box)], 2)
    return [[first]] + spread(first, second, gaps)


def pinch(box):
    """Chromium zooms nowhere until the fingers are about 125 pixels apart."""
    return two_fingers(box, range(0, 105, rng.choice([8, 26])))


def double_touch(box):
    return two_fingers(box, [0])


def late_pinch(box):
    begun = one_finger(place_in(box), (rng.choice([8, 14, 40]), level(20), 3))
    [first] = begun[-1]
    return begun + spread(first, beside(first, box), range(0, 80, 16))


KINDS = [stroke, swipe, hooked_swipe, swipe, hooked_swipe, pinch, double_touch, late_pinch]

faults, moved = [], 0
with open_phone() as phone:
    for pad, scene in [(".grid", "The announcement"), (".grid", "Nearly there: a round"),
                       (".tune", "Nearly there: a round")]:
        phone.first_visit()
        phone.open_scene(scene)
        for kind in KINDS * 4:
            moments = kind(phone.bring_to_middle(pad))
            song, view = phone.song(), phone.view()
            phone.touch(*moments)
            has_moved, has_drawn = phone.view() != view, phone.song() != song
            moved += has_moved
            if has_moved and has_drawn:
                faults.append(f"a {kind.__name__} on {pad} moved the page and drew: {moments}")
            if len(moments[-1]) > 1 and has_drawn:
                faults.append(f"a {kind.__name__} on {pad} drew: {moments}")
            if kind is pinch and phone.view()["zoom"] <= view["zoom"]:
                faults.append(f"a pinch on {pad} didn't zoom: {moments}")
            if kind is stroke and not has_drawn:
                faults.append(f"a stroke on {pad} drew nothing: {moments}")
            if has_drawn:
                phone.click_button("Undo")

print(*faults, sep="\n")
assert not faults, f"{len(faults)} touches went wrong, and {moved} moved the page"
assert moved >= 40, f"only {moved} touches moved the page"
