#!/usr/bin/env python3
"""Delays the built page's sound, and checks that the picture waits for it and never goes back.

The script holds the clock (held_clock.js), so nothing here depends on how fast the machine is.
"""
import sys

sys.dont_write_bytecode = True
from holding import HELD_CLOCK, catch_up, open_with_tape, record_with, shown_beats, shown_by_itself
from page import child, click, click_button, open_page, press_key, wait_for

SONG = {"words": "la " * 8, "tune": ["a"] * 16, "timbre": "chime", "tempo": 120, "beats": 8,
        "children": [child([60] * 8, True)] * 4}

# Every step waits for the page to ask after its sound, so it's made to ask sooner.
HURRY = """
const setTimer = setTimeout;
window.setTimeout = (wake, ms, ...rest) => setTimer(wake, Math.min(ms, 10), ...rest);
"""


def watch(tab, seconds, passing="pass"):
    """Where the picture is now, and after each tenth of a second. It must never go backward."""
    shown = [shown_beats(tab)]
    catch_up(tab)
    shown.append(shown_beats(tab))
    for _ in range(round(seconds * 10)):
        shown.append(shown_by_itself(tab, f"{passing}(0.1)"))
        catch_up(tab)
        shown.append(shown_beats(tab))
    assert shown == sorted(shown), f"the picture went backward: {shown}"
    return shown[1::2]


def expect_wait(tab, cue, delay, what, tempo=120):
    """The picture stays at its cue for as long as the sound is delayed, and then goes on with it."""
    for tenths, shown in enumerate(watch(tab, delay + 0.2)):
        heard = cue + max(tenths / 10 - delay, 0) * tempo / 60
        assert abs(shown - heard) < 0.08, f"{what}: shown at {shown:.2f}, and heard at {heard:.2f}"
    print(f"{what}: waited {delay} s")


with open_page(HURRY + HELD_CLOCK) as tab:
    open_with_tape(tab, SONG)
    tab.run("latency = 0.3")
    click(tab, ".play")
    expect_wait(tab, 0, 0.3, "Play on slow headphones")
    click_button(tab, "Go to beat 5")
    expect_wait(tab, 4, 0.3, "going to a beat on slow headphones")

    # The same goes for every way to give a cue, whatever the tempo and the delay.
    for tempo in [50, 140]:
        record_with(tab, "[type=range]", tempo)
        for delay in [0, 0.1, 0.6, 1.5]:
            tab.run(f"latency = {delay}")
            click_button(tab, "Back to the start")
            expect_wait(tab, 0, delay, "back to the start", tempo)
            click_button(tab, "Go to beat 4")
            expect_wait(tab, 3, delay, "going to a beat", tempo)
            press_key(tab, "Beat 3", "ArrowUp")
            expect_wait(tab, 2, delay, "changing a beat that was played", tempo)
            click_button(tab, "Undo")
            expect_wait(tab, 2, delay, "Undo", tempo)
            click(tab, ".play")
            paused_at = shown_beats(tab)
            click(tab, ".play")
            expect_wait(tab, paused_at, delay, "after a pause", tempo)

    # A delay may change with no cue, as when headphones are put on.
    click_button(tab, "Back to the start")
    for turn, delay in enumerate([0, 0.1, 0.7, 0.2], start=1):
        before = shown_beats(tab)
        tab.run(f"latency = {delay}")
        shown = watch(tab, 0.8)
        heard = (0.8 * turn - delay) * 140 / 60
        assert before <= shown[0] and abs(shown[-1] - heard) < 0.08, f"at {delay} s: {shown}"

# However a device fails to sound, the picture soon goes on without it.
for what, fault in [
    ("is busy", "deviceState = 'interrupted'; isDeviceBusy = true"),
    ("never wakes",
     "deviceState = 'suspended'; AudioContext.prototype.resume = () => new Promise(() => {})"),
    ("never answers", "toAudio.hold()"),
    ("has a stopped clock", ""),
]:
    with open_page(HURRY + HELD_CLOCK) as tab:
        open_with_tape(tab, SONG)
        tab.run(f"latency = 0.3; {fault}")
        click(tab, ".play")
        wait_for(tab, "answered > 3 || toAudio.held?.length > 0")
        shown = []
        for _ in range(30):
            tab.run("passInSilence(0.1)")
            shown.append(shown_beats(tab))
        assert shown == sorted(shown) and shown[-1] > 3, f"a device that {what}: {shown}"

        # If it does sound after all, that's from where the picture has got to.
        tab.run("deviceState = 'running'; if (toAudio.held) toAudio.release()")
        catch_up(tab)
        late = watch(tab, 1)
        assert late[0] >= shown[-1] and late[-1] > late[0] + 1, f"a device that {what}: {late}"
        print(f"a device that {what}: the picture moves")
