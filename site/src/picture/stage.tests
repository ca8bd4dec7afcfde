import test_tabs { BrowserTab, css, open_tab, wait }
import ../helpers { UnopenedSpeakers }
import ../state/speakers { Speakers }

with test_tabs, Speakers = UnopenedSpeakers {}

// Plays the first scene, at 88 beats a minute, and pauses it.
fn after(beats: F64) -> BrowserTab {
  tab = open_tab("/")
  tab.set_frame_rate(20)
  tab.click("Play")
  wait(Duration.from_ms((beats * 60_000.0 / 88.0).to_int_clamped()))
  tab.click("Pause")
  tab
}

fn bubbles(tab: BrowserTab) -> List<Text> {
  ["gran", "mia", "theo", "juno"].map(name => tab.texts(css(".bubble.{name}")).join(""))
}

test "everyone sings the syllable that their own speed has brought them to" {
  // Gran has walked 2.5 tiles, Mia has run 3.75 and Theo has dawdled 1.25. Juno is riding.
  tab = after(2.5)
  expect bubbles(tab) == ["ving", "walk", "mo", ""]
  expect tab.count(css(".reversed")) == 0
  expect tab.count(css(".walker")) == 4 and tab.count(css(".waiting.pip")) == 1
}

test "a child who runs backward sings in mirror writing" {
  tab = after(11.3)
  expect bubbles(tab) == ["walk", "", "", "is"]
  expect tab.count(css(".bubble.juno .reversed")) == 1
}

test "after the meeting, the playheads are in one place and there's one voice" {
  tab = after(13.5)
  expect bubbles(tab) == ["is", "", "", ""]
  for name in ["mia", "theo", "juno"] {
    expect tab.attribute(css(".playhead.{name}"), "d") == tab.attribute(css(".playhead.gran"), "d")
  }
}
