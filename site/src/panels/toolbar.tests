import test_tabs { css, open_tab, wait }
import ../helpers { UnopenedSpeakers, belt_print, choose, open_scene, speeds }
import ../state/speakers { Speakers }

with test_tabs, Speakers = UnopenedSpeakers {}

test "a scene replaces the song and starts from the top, and Undo brings the song back" {
  tab = open_tab("/")
  tab.type("Phrase on the belt", "Mine")
  tab.click("Go to beat 9")
  open_scene(tab, "Wrong way, Theo")
  expect belt_print(tab) == "DONOTRUNONTHEWALK-WAY"
  expect tab.texts(css(".clock")) == ["Round 1 · Beat 1 of 8"]
  choose(tab, "Theo")
  expect speeds(tab) == "-60×4 0×1 -120×2 0×1"
  tab.click("Undo")
  expect belt_print(tab) == "MINE"
}

test "a surprise puts everyone on the belt, and has them meet" {
  tab = open_tab("/")
  tab.click("Surprise me")
  tab.click("Go to beat 15")
  expect tab.texts(css(".doing")) == List.filled(4, Text("in step with Gran"))
}

test "the sound is saved once, however often the button is pressed meanwhile" {
  set_time_limit(120s)
  tab = open_tab("/")
  tab.type("Round", "8 beats")
  tab.type("Tempo", "120")
  tab.double_click("Save sound")
  wait(1s)
  expect tab.downloads().map(file => (file.name, file.body.size))
    == [("walkway.wav", 44 + 4 * 9 * 32_000)]
}
