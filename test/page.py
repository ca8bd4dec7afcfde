"""What every script shares: opening the built page, working its controls and reading it back.

chromium.py drives the browser, and knows nothing of this page. phone.py, listening.py and holding.py
add fingers, an ear and a held clock.
"""
import base64
import contextlib
import json
import os
import time

from chromium import open_site

SELECT_ALL = "window.all = selector => [...document.querySelectorAll(selector)];"

# Conditions for `wait_for` or `tab.run`.
CAN_UNDO = "!all('[aria-label=Undo]')[0].matches(':disabled, [aria-disabled=true]')"
CAN_REDO = "!all('[aria-label=Redo]')[0].matches(':disabled, [aria-disabled=true]')"


@contextlib.contextmanager
def open_page(first_script="", folder=None):
    """A first visit, in a new browser. Any JavaScript that's run there can use `all(selector)`."""
    with open_site(folder or os.environ["SITE"], SELECT_ALL + first_script) as tab:
        wait_for_page(tab)
        yield tab


def wait_for(tab, condition):
    deadline = time.time() + 15
    while not tab.run(condition):
        assert time.time() < deadline, f"gave up waiting for {condition}"
        time.sleep(0.01)


def wait_for_page(tab):
    wait_for(tab, "!!document.querySelector('.beat')")


def reload(tab):
    tab.call("Page.reload")
    tab.wait_for_event("Page.frameNavigated")
    wait_for_page(tab)


def child(speeds, is_on_belt):
    """One of the four children of a song for `open_song`."""
    wish = {"harmony": 90, "start": 0, "meeting": 3, "may_reverse": True}
    return {"routine": {"speeds": speeds}, "limit": 120, "wish": wish, "is_on_belt": is_on_belt}


def open_song(tab, song):
    code = base64.urlsafe_b64encode(json.dumps(song).encode()).decode().rstrip("=")
    tab.run(f"location.hash = 'song={code}'")
    wait_for(tab, f"all('.words')[0].value == {json.dumps(song['words'])}")


def set_screen(tab, width, height, is_mobile):
    tab.call("Emulation.setDeviceMetricsOverride", width=width, height=height, deviceScaleFactor=1,
             mobile=is_mobile)


def click(tab, selector):
    tab.run(f"all({selector!r})[0].click()")


def click_button(tab, label):
    """A menu's items count as buttons."""
    tab.run(f"""all('button, [role=menuitem]')
      .find(it => (it.ariaLabel ?? it.textContent.trim()) == {label!r}).click()""")


def press_key(tab, label, key):
    tab.run(f"""all('[aria-label="{label}"]')[0]
      .dispatchEvent(new KeyboardEvent('keydown', {{ key: {key!r}, bubbles: true }}))""")


def set_field(tab, selector, value):
    """Sends both of the events that a browser does when someone has finished with a field."""
    tab.run(f"""window.field = all({selector!r})[0];
      field.value = {json.dumps(value)};
      for (const kind of ['input', 'change']) field.dispatchEvent(new Event(kind, {{ bubbles: true }}))""")


def count(tab, selector):
    return tab.run(f"all({selector!r}).length")


def box_of(tab, selector):
    return tab.run(f"all({selector!r})[0].getBoundingClientRect().toJSON()")


def speeds(tab):
    """The routine on the grid."""
    return tab.run("all('.beat').map(beat => +beat.ariaValueNow)")
