import test_tabs { open_tab }
import ../helpers { UnopenedSpeakers, speeds }
import ./speakers { Speakers }

with test_tabs, Speakers = UnopenedSpeakers {}

test "the space bar plays and pauses, except where it has another job" {
  tab = open_tab("/")
  tab.press_in("Beat 1", "space")
  expect tab.is_visible("Pause")
  tab.press_in("Phrase on the belt", "space")
  tab.press_in("Gran sings", "space")
  expect tab.is_visible("Pause") and not tab.is_checked("Gran sings")
  tab.press_in("Pause", "space")
  expect tab.is_visible("Play")
}

test "each press of an arrow key is a step to undo and redo" {
  tab = open_tab("/")
  tab.press_in("Beat 1", "up")
  tab.press("up")
  tab.press("ctrl+z")
  expect speeds(tab) == "100×1 90×7 0×4 60×4"
  tab.press("ctrl+shift+z")
  expect speeds(tab) == "120×1 90×7 0×4 60×4"
}

test "an arrow key that's held down is one step" {
  tab = open_tab("/")
  tab.focus("Beat 1")
  tab.key_down("up")
  tab.key_repeat("up")
  tab.key_up("up")
  expect speeds(tab) == "120×1 90×7 0×4 60×4"
  tab.click("Undo")
  expect speeds(tab) == "90×8 0×4 60×4" and tab.is_disabled("Undo")
}

test "Alt+Left on a beat or a note changes nothing, and Left alone does" {
  tab = open_tab("/")
  tab.press_in(each("Beat 1", "Note 2, mo"), "alt+left")
  expect speeds(tab) == "90×8 0×4 60×4" and tab.is_disabled("Undo")
  expect tab.attribute("Note 2, mo", "aria-valuetext") == "G"
  tab.press_in("Beat 1", "left")
  expect speeds(tab) == "80×1 90×7 0×4 60×4"
}
