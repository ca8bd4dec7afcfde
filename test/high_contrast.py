#!/usr/bin/env python3
"""Checks what can be seen with forced colors, in a light theme and a dark one.

It's a script because a page test can't force colors.
"""
import os
import sys

sys.dont_write_bytecode = True
from chromium import open_site
from listening import click, wait_for

# A shade is how far a pixel's lightness is from the page's own, from 0 to 1.
PROBES = """
window.all = selector => [...document.querySelectorAll(selector)];
window.pick = (selector, value) => {
  all(selector)[0].value = value;
  all(selector)[0].dispatchEvent(new Event('change', { bubbles: true }));
};
window.shades_in = async png => {
  const picture = await createImageBitmap(new Blob([Uint8Array.from(atob(png), it => it.charCodeAt())]));
  const pen = new OffscreenCanvas(picture.width, picture.height).getContext('2d');
  pen.drawImage(picture, 0, 0);
  const { data } = pen.getImageData(0, 0, picture.width, picture.height);
  const lightness = (red, green, blue) => (0.3 * red + 0.59 * green + 0.11 * blue) / 255;
  const page = lightness(...getComputedStyle(document.body).backgroundColor.match(/\\d+/g));
  return Array.from({ length: data.length / 4 },
    (_, at) => Math.abs(lightness(data[4 * at], data[4 * at + 1], data[4 * at + 2]) - page));
};
"""


def set_theme(tab, theme):
    tab.call("Emulation.setEmulatedMedia", features=[
        {"name": "forced-colors", "value": "active" if theme else "none"},
        {"name": "prefers-color-scheme", "value": theme or "light"},
        {"name": "prefers-reduced-motion", "value": "reduce"}])


def box_of(tab, selector):
    return tab.run(f"all({selector!r})[0].getBoundingClientRect().toJSON()")


def shades(tab, x, y, width, height):
    clip = {"x": round(x), "y": round(y), "width": round(width), "height": round(height), "scale": 1}
    return tab.run(f"shades_in('{tab.call('Page.captureScreenshot', clip=clip)['data']}')")


def share_inked(tab, *box):
    seen = shades(tab, *box)
    return sum(shade > 0.5 for shade in seen) / len(seen)


def the_routine_the_offer_and_the_beat_show(tab, theme):
    grid = box_of(tab, ".grid")
    width, height = grid["width"] / 16, grid["height"] / 15

    def middle_of(beat, row):
        return (grid["x"] + width * (beat - 1) + 7, grid["y"] + height * (row + 0.5) - 2, width - 14, 4)

    def round_about(beat, row):
        return (grid["x"] + width * (beat - 1) + 7, grid["y"] + height * row + 1, width - 14, height - 3)

    for beat in range(1, 9):
        assert share_inked(tab, *middle_of(beat, 2)) == 1, f"{theme}: beat {beat} isn't solid at 1½×"
        assert share_inked(tab, *middle_of(beat, 9)) == 0, f"{theme}: offer {beat} isn't hollow"
        assert share_inked(tab, *round_about(beat, 9)) > 0.05, f"{theme}: offer {beat} is unseen"

    # The routine and the offer are both rides here.
    assert share_inked(tab, *middle_of(10, 10)) == 1, f"{theme}: the offer hides the routine"

    click(tab, ".play")
    wait_for(tab, "parseFloat(all('.grid .cursor')[0].style.left) > 2")
    click(tab, ".play")
    wait_for(tab, "all('.play')[0].textContent.includes('Play')")
    cursor = box_of(tab, ".grid .cursor")
    assert share_inked(tab, cursor["x"], cursor["y"], cursor["width"], cursor["height"]) > 0.9, theme
    click(tab, "[aria-label='Back to the start']")


with open_site(os.environ["SITE"], PROBES) as tab:
    tab.call("Emulation.setDeviceMetricsOverride", width=1440, height=1000, deviceScaleFactor=1,
             mobile=False)
    wait_for(tab, "!!document.querySelector('.beat')")
    tab.run("pick('.choices select', 30)")
    for theme in ["light", "dark"]:
        set_theme(tab, theme)
        the_routine_the_offer_and_the_beat_show(tab, theme)
