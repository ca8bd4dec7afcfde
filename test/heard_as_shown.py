#!/usr/bin/env python3
"""Plays the built page through its real audio thread, and checks that what's heard is what's shown.

The script holds the clock (held_clock.js), so nothing here depends on how fast the machine is.
"""
import json
import sys

sys.dont_write_bytecode = True
from holding import (HELD_CLOCK, WAVEFORM, catch_up, open_with_tape, record_with, shown_beats,
                     shown_by_itself)
from listening import EAR, expect_pitch
from page import child, click, click_button, open_page, open_song, press_key, set_field, wait_for

# Each tile has its own chime, so a pitch tells both where Mia is and how fast she's going. She
# covers five tiles in a round of eight beats, and so starts each round somewhere else.
CHIMES = {"do": 293.7, "ray": 329.6, "me": 392, "fa": 440, "so": 493.9, "la": 587.3, "tea": 659.3,
          "go": 392}
SONG = {
    "words": " ".join(CHIMES), "tune": ["low_d", "low_e", "g", "a", "b", "d", "e"] + ["g"] * 9,
    "timbre": "chime", "tempo": 50, "is_gran_heard": False, "beats": 8,
    "children": [child([60, 120, 0, -90, 30, 60, 60, 60], True)] + [child([60] * 8, False)] * 3,
}


def text_of(selector):
    return f"(document.querySelector('{selector}')?.textContent ?? '')"


def play(tab, beats, is_hidden=False):
    catch_up(tab)
    tempo = int(tab.run("document.querySelector('[type=range]').value"))
    tab.run(f"pass({beats * 60 / tempo}, {json.dumps(is_hidden)})")


def expect(tab, round_and_beat, syllable, speed, what):
    """The picture may take a while to settle on the sound, which stands still meanwhile."""
    expect_pitch(tab, CHIMES[syllable] * speed if syllable else 0, what)
    clock = "Round %d · Beat %d of 8" % round_and_beat
    wait_for(tab, f"{text_of('.clock')} == '{clock}' && {text_of('.bubble')} == '{syllable}'")


def expect_in_time(tab, what):
    """The picture must keep up with the sound by itself, and not be pulled along the belt to it."""
    click_button(tab, "Go to beat 2")
    catch_up(tab)
    by_itself = shown_by_itself(tab, "pass(0.5)")
    for _ in range(3):
        catch_up(tab)
    pulled = shown_beats(tab) - by_itself
    assert by_itself > 1.3 and abs(pulled) < 0.02, f"{what}: at {by_itself:.2f}, pulled by {pulled:.2f}"
    print(f"{what}: in time")


with open_page(EAR + HELD_CLOCK) as tab:
    open_with_tape(tab, SONG)

    click_button(tab, "Go to beat 2")
    click(tab, ".play")
    wait_for(tab, "!!window.ear")
    play(tab, 0.3)
    expect(tab, (1, 2), "ray", 2, "starting from the run")
    play(tab, 1.45)
    expect(tab, (1, 3), "", 0, "riding")
    play(tab, 0.65)
    expect(tab, (1, 4), "me", 1.5, "running backward")
    play(tab, 1)
    expect(tab, (1, 5), "ray", 0.5, "dawdling")

    play(tab, 4.1, is_hidden=True)
    expect(tab, (2, 1), "la", 1, "in the next round, after the tab was hidden")

    click_button(tab, "Go to beat 7")
    play(tab, 0.4)
    expect(tab, (2, 7), "do", 1, "after going on to a later beat")

    press_key(tab, "Beat 2", "ArrowDown")
    play(tab, 0.3)
    expect(tab, (1, 2), "ray", 100 / 60, "after slowing a beat that was played")

    press_key(tab, "Beat 3", "ArrowUp")
    play(tab, 1)
    expect(tab, (1, 3), "me", 0.5, "after changing a beat that was still to come")

    record_with(tab, "[type=range]", 60)
    play(tab, 1.1)
    expect(tab, (1, 4), "me", 1.5, "after a change of tempo")

    catch_up(tab)
    asked = tab.run("(document.querySelector('.play').click(), asked)")
    wait_for(tab, f"answered > {asked}")
    tab.run("pass(2)")
    expect_pitch(tab, 0, "paused")
    click(tab, ".play")
    play(tab, 0.9)
    expect(tab, (1, 5), "ray", 0.5, "after the pause")

    # The loop was eight tiles, and is now twelve. Mia starts the second round at 310 steps.
    record_with(tab, ".words", SONG["words"] + " go go go go")
    play(tab, 0.4)
    expect(tab, (1, 1), "do", 1, "on a longer belt")
    play(tab, 14, is_hidden=True)
    expect(tab, (2, 7), "go", 1, "past the end of the old belt")

    # With wireless headphones, the sound has begun beat 4 while the picture is still on beat 3.
    tab.run("latency = 0.7")
    click_button(tab, "Back to the start")
    play(tab, 3.4, is_hidden=True)
    wait_for(tab, f"{text_of('.clock')} == 'Round 1 · Beat 3 of 8'")
    press_key(tab, "Beat 4", "ArrowDown")
    catch_up(tab)
    tab.run("latency = 0")
    play(tab, 0.4)
    expect(tab, (1, 4), "me", 2, "after changing a beat that only the sound had reached")

    # The picture waits at a cue until its sound is heard, and doesn't go back before it.
    tab.run("latency = 0.7")
    click_button(tab, "Go to beat 6")
    catch_up(tab)
    play(tab, 0.3, is_hidden=True)
    catch_up(tab)
    assert tab.run(text_of(".clock")) == "Round 1 · Beat 6 of 8", "the picture didn't wait"

    # A pause is where the picture was, so the sound that was on its way is played again.
    play(tab, 0.95, is_hidden=True)
    wait_for(tab, f"{text_of('.bubble')} == 'me'")
    click(tab, ".play")
    click(tab, ".play")
    tab.run("latency = 0")
    play(tab, 0.3)
    expect(tab, (1, 6), "me", 1, "after a pause on wireless headphones")

    click(tab, ".settings [role=switch]")
    play(tab, 1.2)
    expect_pitch(tab, 0, "with Mia off the belt")
    click(tab, ".phrase [role=switch]")
    click_button(tab, "Go to beat 5")
    play(tab, 0.4)
    expect(tab, (1, 5), "so", 1, "with Gran singing")

    # However late a new tape is, the picture keeps time with the one that's sounding.
    for what, change in [
        ("a faster tempo", lambda: set_field(tab, "[type=range]", 140)),
        ("Undo", lambda: click_button(tab, "Undo")),
        ("another song", lambda: open_song(tab, {**SONG, "words": "go", "tempo": 120})),
    ]:
        tab.run(f"toWorkers.hold(); window.oldWaveform = {WAVEFORM}")
        change()
        expect_in_time(tab, f"before the tape for {what}")
        tab.run("toWorkers.release()")
        wait_for(tab, f"{WAVEFORM} != oldWaveform")
        expect_in_time(tab, f"with the tape for {what}")

    # However the sound is taken away and given back, the walkway waits, and goes on from there.
    open_with_tape(tab, SONG)
    for state in ["suspended", "interrupted"]:
        for comes_back_by_itself in [False, True]:
            click_button(tab, "Back to the start")
            play(tab, 0.3)
            expect(tab, (1, 1), "do", 1, f"before the sound is {state}")
            tab.run(f"deviceState = '{state}'")
            wait_for(tab, f"{text_of('.play')} == 'Play'")
            stopped_at = shown_beats(tab)
            tab.run("passInSilence(2)")
            if comes_back_by_itself:
                tab.run("deviceState = 'running'")
            assert shown_beats(tab) == stopped_at, "the picture went on without the sound"
            click(tab, ".play")
            play(tab, 1)
            expect(tab, (1, 2), "ray", 2, f"after the sound was {state}")

    # A phone won't give it back until the call is over, and the page complains for just that long.
    click(tab, ".play")
    tab.run("deviceState = 'interrupted'; isDeviceBusy = true")
    click(tab, ".play")
    wait_for(tab, "!!document.querySelector('.alert')")
    click(tab, ".play")
    tab.run("isDeviceBusy = false")
    click(tab, ".play")
    wait_for(tab, "!document.querySelector('.alert')")
