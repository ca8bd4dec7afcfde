"""What the scripts that touch the built page share: an emulated phone, of 390 by 800."""
import contextlib
import os

from chromium import open_site
from listening import wait_for

PROBES = """
const all = selector => [...document.querySelectorAll(selector)];
const can = label => !all(`[aria-label=${label}]`)[0].matches(':disabled, [aria-disabled=true]');
window.song = () => ({
  speeds: all('.beat').map(beat => +beat.ariaValueNow),
  tune: all('.tune [role=slider]').map(note => note.ariaValueText),
  plans: all('.plan b').map(plan => plan.textContent),
  can_undo: can('Undo'),
  can_redo: can('Redo'),
  saved: Object.entries(localStorage).sort(),
  link: location.hash,
});
window.frames_pass = async count => { while (count--) await new Promise(requestAnimationFrame); };
"""


def line(start, end, moves):
    """The places that a finger moves to, on its way from `start` to `end`."""
    return [tuple(a + (b - a) * move / moves for a, b in zip(start, end))
            for move in range(1, moves + 1)]


class Phone:
    def __init__(self, tab):
        self.tab, self.run = tab, tab.run

    def first_visit(self):
        self.tab.call("Page.navigate", url=self.run("localStorage.clear(); location.origin"))
        wait_for(self.tab, "!!document.querySelector('.beat')")

    def click(self, label):
        self.run(f"""all('button, [role=menuitem]')
          .find(it => (it.ariaLabel ?? it.textContent.trim()) == {label!r}).click(); frames_pass(2)""")

    def bring_to_middle(self, selector):
        """Also zooms out, and gives the element's box."""
        self.tab.call("Emulation.setPageScaleFactor", pageScaleFactor=1)
        self.run(f"all({selector!r})[0].scrollIntoView({{ block: 'center' }}); frames_pass(2)")
        return self.run(f"all({selector!r})[0].getBoundingClientRect().toJSON()")

    def song(self):
        return self.run("song()")

    def view(self):
        return self.run("({ top: visualViewport.pageTop, zoom: visualViewport.scale })")

    def touch(self, *moments):
        """Each moment lists where the fingers are. They lift after the last."""
        self.hold(*moments)
        self.lift()

    def hold(self, *moments):
        fingers = 0
        for places in moments:
            points = [{"id": number, "x": x, "y": y} for number, (x, y) in enumerate(places)]
            kind = "touchStart" if len(places) > fingers else "touchMove"
            self.tab.call("Input.dispatchTouchEvent", type=kind, touchPoints=points)
            fingers = len(places)

    def lift(self, resting_frames=7):
        """Unless the fingers rest first, the page goes on gliding."""
        self.run(f"frames_pass({resting_frames})")
        self.tab.call("Input.dispatchTouchEvent", type="touchEnd", touchPoints=[])
        self.run("frames_pass(2)")

    def swipe(self, start, end, moves=25):
        self.touch([start], *([place] for place in line(start, end, moves)))


@contextlib.contextmanager
def open_phone():
    with open_site(os.environ["SITE"], PROBES) as tab:
        tab.call("Emulation.setDeviceMetricsOverride", width=390, height=800, deviceScaleFactor=1,
                 mobile=True)
        tab.call("Emulation.setTouchEmulationEnabled", enabled=True, maxTouchPoints=5)
        wait_for(tab, "!!document.querySelector('.beat')")
        yield Phone(tab)
