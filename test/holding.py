"""What the scripts that hold the page's clock (held_clock.js) share."""
import pathlib

from page import open_song, set_field, wait_for

HELD_CLOCK = pathlib.Path(__file__).with_name("held_clock.js").read_text()
WAVEFORM = "document.querySelector('.waveform').getAttribute('d')"


def catch_up(tab):
    """Waits until the audio thread has had all that a playing page has to tell it."""
    wait_for(tab, f"answered >= {tab.run('asked') + 2}")


def record_with(tab, selector, value):
    """Sets a field that the tape depends on, and waits for the new tape."""
    tab.run(f"window.oldWaveform = {WAVEFORM}")
    set_field(tab, selector, value)
    wait_for(tab, f"{WAVEFORM} != oldWaveform")


def open_with_tape(tab, song):
    wait_for(tab, f"!!document.querySelector('.waveform') && {WAVEFORM} != ''")
    tab.run(f"window.oldWaveform = {WAVEFORM}")
    open_song(tab, song)
    wait_for(tab, f"{WAVEFORM} != oldWaveform")


def shown_beats(tab):
    """How far through its round of eight the picture is."""
    return tab.run("parseFloat(document.querySelector('.grid .cursor').style.left)") * 8 / 100


def shown_by_itself(tab, passing):
    """Where the picture has got to after this time has passed, with no word from the audio thread."""
    tab.run("toAudio.hold()")
    wait_for(tab, "toAudio.held.length > 0")
    tab.run(passing)
    shown = shown_beats(tab)
    tab.run("toAudio.release()")
    return shown
