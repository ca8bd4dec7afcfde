import test_tabs { css, open_tab, wait }
import ../helpers { UnopenedSpeakers, belt_print, draw, style_of }
import ../state/speakers { Speakers }

with test_tabs, Speakers = UnopenedSpeakers {}

const field = "Phrase on the belt"

test "a new phrase is printed on the belt, and undone in one step" {
  tab = open_tab("/")
  tab.type(field, "Hello, gate 9")
  expect belt_print(tab) == "HEL-LOGATENINE"
  expect tab.texts(css(".note")) == ["hel", "lo", "gate", "nine"]
  expect tab.has_text(css(".advice"), "4 syllables in 8 beats")
  tab.click("Undo")
  expect tab.value(field) == "The moving walkway is ending" and tab.is_disabled("Undo")
  tab.click("Redo")
  expect tab.value(field) == "Hello, gate 9" and tab.is_disabled("Redo")
}

test "a phrase that's blank, too long or unsingable gets a word of advice" {
  tab = open_tab("/")
  tab.type(field, "")
  expect tab.has_text(css(".advice"), "The belt is blank") and belt_print(tab) == ""
  tab.type(field, "la ".repeat(17))
  expect tab.has_text(css(".advice"), "the end is left off") and tab.count(css(".note")) == 16
  tab.type(field, "go 東京")
  expect tab.has_text(css(".advice"), "only A to Z") and belt_print(tab) == "GO"
}

test "the arrow keys move a note, and stop at the ends of the scale" {
  tab = open_tab("/")
  tab.press_in("Note 1, the", "down")
  expect tab.attribute("Note 1, the", "aria-valuetext") == "low D" and tab.is_disabled("Undo")
  tab.press("up")
  tab.press("up")
  expect tab.attribute("Note 1, the", "aria-valuetext") == "G"
}

test "a stroke across the grid sets every note that it crosses" {
  tab = open_tab("/")
  draw(tab, css(".tune"), (8, 7), (0, 0), (3, 3))
  notes = ["1, the", "2, mo", "3, ving", "4, walk", "5, way"].map(
    note => tab.attribute("Note {note}", "aria-valuetext") else ""
  )
  expect notes == ["high E", "high D", "B", "A", "B"]
  tab.click("Undo")
  expect tab.is_disabled("Undo")
}

test "a stroke leaves alone the notes under the rests that it crosses" {
  tab = open_tab("/")
  tab.type(field, "la, la")
  draw(tab, css(".tune"), (8, 7), (0, 0), (7, 0))
  tab.type(field, "la la la la")
  notes = [1, 2, 3, 4].map(note => tab.attribute("Note {note}, la", "aria-valuetext") else "")
  expect notes == ["high E", "G", "high E", "B"]
}

test "a higher note is drawn higher" {
  tab = open_tab("/")
  rows = ["the", "mo", "walk"].map(it => style_of(tab, css(".note", text: it), "grid-row"))
  expect rows == ["7", "5", "3"]
}

test "another sound records another tape" {
  set_time_limit(120s)
  tab = open_tab("/")
  wait(1s)
  with_voice = tab.attribute(css(".waveform"), "d")
  tab.type("Sound", "Chime")
  wait(1s)
  expect tab.attribute(css(".waveform"), "d") != with_voice
  tab.click("Undo")
  wait(1s)
  expect tab.attribute(css(".waveform"), "d") == with_voice
}
