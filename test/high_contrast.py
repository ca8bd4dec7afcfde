#!/usr/bin/env python3
"""Checks what can be seen with forced colors, in a light theme and a dark one.

It's a script because a page test can't force colors.
"""
import sys

sys.dont_write_bytecode = True
from page import box_of, click, click_button, open_page, set_field, set_screen, wait_for

# A shade is how far a pixel's lightness is from the page's own, from 0 to 1.
PROBES = """
window.shades_in = async png => {
  const picture = await createImageBitmap(new Blob([Uint8Array.from(atob(png), it => it.charCodeAt())]));
  const pen = new OffscreenCanvas(picture.width, picture.height).getContext('2d');
  pen.drawImage(picture, 0, 0);
  const { data } = pen.getImageData(0, 0, picture.width, picture.height);
  const lightness = (red, green, blue) => (0.3 * red + 0.59 * green + 0.11 * blue) / 255;
  const page = lightness(...getComputedStyle(document.body).backgroundColor.match(/\\d+/g));
  return Array.from({ length: data.length / 4 },
    (_, at) => Math.abs(lightness(data[4 * at], data[4 * at + 1], data[4 * at + 2]) - page));
};

// One of each kind of mark that says something with no words, and a way to take it off and put it
// back. That's whatever is empty in the panels, and whatever is singled out from its neighbors.
window.find_marks = () => {
  const kind = it => [it.parentElement, it].map(it => it.classList.value || it.localName).join(' > ');
  window.marks = {};
  for (const it of all(':is(.phrase, .tools) :empty:not(.icon *, button *, input)')) {
    marks[kind(it)] ??= [it, on => it.style.visibility = on ? '' : 'hidden'];
  }
  for (const name of ['current', 'too-fast', 'harmony']) {
    for (const it of all(`.${name}`)) {
      marks[`${kind(it)}, as ${name}`] ??= [it, on => it.classList.toggle(name, on)];
    }
  }
  return Object.keys(marks);
};
"""


def set_theme(tab, theme):
    tab.call("Emulation.setEmulatedMedia", features=[
        {"name": "forced-colors", "value": "active" if theme else "none"},
        {"name": "prefers-color-scheme", "value": theme or "light"},
        {"name": "prefers-reduced-motion", "value": "reduce"}])


def shades(tab, x, y, width, height):
    clip = {"x": round(x), "y": round(y), "width": round(width), "height": round(height), "scale": 1}
    return tab.run(f"shades_in('{tab.call('Page.captureScreenshot', clip=clip)['data']}')")


def share_inked(tab, *box):
    seen = shades(tab, *box)
    return sum(shade > 0.5 for shade in seen) / len(seen)


def the_routine_the_offer_and_the_beat_show(tab, theme):
    grid = box_of(tab, ".grid")
    width, height = grid["width"] / 16, grid["height"] / 15

    def middle_of(beat, row):
        return (grid["x"] + width * (beat - 1) + 7, grid["y"] + height * (row + 0.5) - 2, width - 14, 4)

    def round_about(beat, row):
        return (grid["x"] + width * (beat - 1) + 7, grid["y"] + height * row + 1, width - 14, height - 3)

    for beat in range(1, 9):
        assert share_inked(tab, *middle_of(beat, 2)) == 1, f"{theme}: beat {beat} isn't solid at 1½×"
        assert share_inked(tab, *middle_of(beat, 9)) == 0, f"{theme}: offer {beat} isn't hollow"
        assert share_inked(tab, *round_about(beat, 9)) > 0.05, f"{theme}: offer {beat} is unseen"

    # The routine and the offer are both rides here.
    assert share_inked(tab, *middle_of(10, 10)) == 1, f"{theme}: the offer hides the routine"

    click(tab, ".play")
    wait_for(tab, "parseFloat(all('.grid .cursor')[0].style.left) > 2")
    click(tab, ".play")
    wait_for(tab, "all('.play')[0].textContent.includes('Play')")
    cursor = box_of(tab, ".grid .cursor")
    assert share_inked(tab, cursor["x"], cursor["y"], cursor["width"], cursor["height"]) > 0.9, theme
    click_button(tab, "Back to the start")


def ink_of(tab, mark):
    """Adds up the shades of the pixels that a mark changes."""
    box = tab.run(f"marks[{mark!r}][0].getBoundingClientRect().toJSON()")
    around = (box["x"] - 3, box["y"] - 3, box["width"] + 6, box["height"] + 6)
    tab.run(f"marks[{mark!r}][1](false)")
    without = shades(tab, *around)
    tab.run(f"marks[{mark!r}][1](true)")
    return sum(shade for shade, other in zip(shades(tab, *around), without) if shade != other)


def no_mark_fades_away(tab):
    marks, ink = tab.run("find_marks()"), {}
    for theme in [None, "light", "dark"]:
        set_theme(tab, theme)
        ink[theme] = {mark: ink_of(tab, mark) for mark in marks}
    faded = [f"{mark} ({theme})" for mark in marks for theme in ["light", "dark"]
             if ink[theme][mark] < ink[None][mark] / 3]
    assert len(marks) > 10 and not faded, faded


with open_page(PROBES) as tab:
    set_screen(tab, 1440, 1000, is_mobile=False)
    set_field(tab, ".settings select", 90)
    click_button(tab, "Go to beat 6")
    set_field(tab, ".choices select", 30)
    no_mark_fades_away(tab)
    click_button(tab, "Back to the start")
    for theme in ["light", "dark"]:
        set_theme(tab, theme)
        the_routine_the_offer_and_the_beat_show(tab, theme)
