import test_tabs { css, open_tab }
import ../helpers { UnopenedSpeakers, belt_print, choose, speeds }
import ../state/speakers { Speakers }

with test_tabs, Speakers = UnopenedSpeakers {}

test "a scene replaces the song and starts from the top, and Undo brings the song back" {
  tab = open_tab("/")
  tab.type("Phrase on the belt", "Mine")
  tab.click("Go to beat 9")
  tab.click("Scenes")
  tab.click("Wrong way, Theo")
  expect belt_print(tab) == "DONOTRUNONTHEWALK-WAY"
  expect tab.texts(css(".clock")) == ["Round 1 · Beat 1 of 8"]
  choose(tab, "Theo")
  expect speeds(tab) == "-60×4 0×1 -120×2 0×1"
  tab.click("Undo")
  expect belt_print(tab) == "MINE"
}

test "a surprise puts everyone on the belt, and has them meet" {
  tab = open_tab("/")
  tab.click("Surprise me")
  tab.click("Go to beat 15")
  expect tab.texts(css(".doing")) == List.filled(4, Text("in step with Gran"))
}
