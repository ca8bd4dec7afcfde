"""What the scripts that touch the built page share: an emulated phone, of 390 by 800."""
import contextlib

from page import (CAN_REDO, CAN_UNDO, box_of, click_button, open_page, set_screen, speeds,
                  wait_for_page)

FRAMES = "window.frames_pass = async count => { while (count--) await new Promise(requestAnimationFrame); };"


def line(start, end, moves):
    """The places that a finger moves to, on its way from `start` to `end`."""
    return [tuple(a + (b - a) * move / moves for a, b in zip(start, end))
            for move in range(1, moves + 1)]


class Phone:
    def __init__(self, tab):
        self.tab, self.run = tab, tab.run

    def first_visit(self):
        self.tab.call("Page.navigate", url=self.run("localStorage.clear(); location.origin"))
        wait_for_page(self.tab)

    def click_button(self, label):
        click_button(self.tab, label)
        self.run("frames_pass(2)")

    def open_scene(self, title):
        self.click_button("Scenes")
        self.click_button(title)

    def bring_to_middle(self, selector):
        """Also zooms out, and gives the element's box."""
        self.tab.call("Emulation.setPageScaleFactor", pageScaleFactor=1)
        self.run(f"all({selector!r})[0].scrollIntoView({{ block: 'center' }}); frames_pass(2)")
        return box_of(self.tab, selector)

    def song(self):
        return {
            "speeds": speeds(self.tab),
            "tune": self.run("all('.tune [role=slider]').map(note => note.ariaValueText)"),
            "plans": self.run("all('.plan b').map(plan => plan.textContent)"),
            "can_undo": self.run(CAN_UNDO),
            "can_redo": self.run(CAN_REDO),
            "saved": self.run("Object.entries(localStorage).sort()"),
            "link": self.run("location.hash"),
        }

    def view(self):
        return self.run("({ top: visualViewport.pageTop, zoom: visualViewport.scale })")

    def touch(self, *moments):
        """Each moment lists where the fingers are. They lift after the last."""
        self.hold(*moments)
        self.lift()

    def hold(self, *moments):
        fingers = 0
        for places in moments:
            points = [{"id": number, "x": x, "y": y} for number, (x, y) in enumerate(places)]
            kind = "touchStart" if len(places) > fingers else "touchMove"
            self.tab.call("Input.dispatchTouchEvent", type=kind, touchPoints=points)
            fingers = len(places)

    def lift(self, resting_frames=7):
        """Unless the fingers rest first, the page goes on gliding."""
        self.run(f"frames_pass({resting_frames})")
        self.tab.call("Input.dispatchTouchEvent", type="touchEnd", touchPoints=[])
        self.run("frames_pass(2)")

    def swipe(self, start, end, moves=25):
        self.touch([start], *([place] for place in line(start, end, moves)))


@contextlib.contextmanager
def open_phone():
    with open_page(FRAMES) as tab:
        set_screen(tab, 390, 800, is_mobile=True)
        tab.call("Emulation.setTouchEmulationEnabled", enabled=True, maxTouchPoints=5)
        yield Phone(tab)
