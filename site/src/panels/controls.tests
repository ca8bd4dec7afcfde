import test_tabs { open_tab }
import ../helpers { UnopenedSpeakers, draw }
import ../state/speakers { Speakers }

with test_tabs, Speakers = UnopenedSpeakers {}

test "each drag of the tempo is one step for Undo" {
  tab = open_tab("/")
  draw(tab, "Tempo", (100, 1), (60, 0), (99, 0))
  draw(tab, "Tempo", (100, 1), (70, 0), (0, 0))
  expect tab.value("Tempo") == "50"
  tab.click("Undo")
  expect tab.value("Tempo") == "140"
  tab.click("Undo")
  expect tab.value("Tempo") == "88" and tab.is_disabled("Undo")
}
