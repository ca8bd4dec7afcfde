import test_tabs { BrowserTab, css, open_tab, wait }
import ../helpers { UnopenedSpeakers, choose, speeds }
import ../state/speakers { Speakers }

with test_tabs, Speakers = UnopenedSpeakers {}

// Plays the first scene, at 88 beats a minute, and pauses it.
fn after(beats: F64) -> BrowserTab {
  tab = open_tab("/")
  tab.set_frame_rate(20)
  tab.click("Play")
  wait(Duration.from_ms((beats * 60_000.0 / 88.0).to_int_clamped()))
  tab.click("Pause")
  tab
}

fn bubbles(tab: BrowserTab) -> List<Text> {
  ["gran", "mia", "theo", "juno"].map(name => tab.texts(css(".bubble.{name}")).join(""))
}

test "everyone sings the syllable that their own speed has brought them to" {
  // Gran has walked 2.5 tiles, Mia has run 3.75 and Theo has dawdled 1.25. Juno is riding.
  tab = after(2.5)
  expect bubbles(tab) == ["ving", "walk", "mo", ""]
  expect tab.count(css(".reversed")) == 0
  expect tab.count(css(".walker")) == 4 and tab.count(css(".waiting.pip")) == 1
}

test "a child who runs backward sings in mirror writing" {
  tab = after(11.3)
  expect bubbles(tab) == ["walk", "", "", "is"]
  expect tab.count(css(".bubble.juno .reversed")) == 1
}

test "after the meeting, the playheads are in one place and there's one voice" {
  tab = after(13.5)
  expect bubbles(tab) == ["is", "", "", ""]
  for name in ["mia", "theo", "juno"] {
    expect tab.attribute(css(".playhead.{name}"), "d") == tab.attribute(css(".playhead.gran"), "d")
  }
}

test "people are carried by the belt as well as by their own feet" {
  tab = open_tab("/")
  tab.click("Go to beat 4")

  // In three beats the belt has moved a tile, which brings Juno, who rides, to the very front.
  // Gran has walked three tiles more, which is three eighths of the way round.
  expect tab.attribute(css(".belt"), "transform") == "rotate(0.00)"
  expect tab.attribute(css(".playhead.juno"), "d") == "M600.0,447.1L600.0,541.6"
  expect tab.attribute(css(".playhead.gran"), "d") == "M780.3,312.1L996.0,245.2"
}

test "the floor lights up only while everyone is in step" {
  tab = open_tab("/")
  tab.click("Go to beat 12")
  expect tab.count(css(".reunion.lit")) == 0
  tab.click("Go to beat 13")
  expect tab.count(css(".reunion.lit")) == 1
  tab.press_in("Beat 13", "up")
  expect tab.count(css(".reunion.lit")) == 0
}

test "the first screen invites a start, and a child can be chosen in the picture" {
  tab = open_tab("/")
  tab.click(css(".waiting.pip"))
  expect tab.is_visible("Give Pip this routine") and tab.count(css(".pip .ringed")) == 1
  tab.click("Start the walkway")
  expect tab.is_visible("Pause") and not tab.is_visible("Start the walkway")
}

test "a child turns round to run backward" {
  tab = open_tab("/")

  // On both of these beats Juno is near the front, where the belt runs to the right.
  tab.click("Go to beat 12")
  expect (tab.attribute(css(".walker.juno"), "transform") else "").contains("scale(-1.10 ")
  tab.click("Go to beat 4")
  expect (tab.attribute(css(".walker.juno"), "transform") else "").contains("scale(1.10 ")
}

test "the meeting comes again in the next round, but not for a child who has drifted" {
  tab = open_tab("/")

  // On a narrower tab, Mia's sign would take the place of what she's doing.
  tab.resize(1440, 900)
  tab.set_frame_rate(5)
  tab.press_in("Beat 16", "up")
  tab.click("Go to beat 16")
  tab.click("Play")
  wait(1s)
  tab.click("Pause")
  tab.click("Go to beat 13")
  expect tab.texts(css(".clock")) == ["Round 2 · Beat 13 of 16"]
  expect tab.texts(css(".doing"))[..3] == ["same pitch", "in step with Gran", "in step with Gran"]
  expect tab.texts(css(".misfit")) == ["meetings drift"]
}

test "a child who loses a tile each round is seen to be lapped in the eighth" {
  tab = open_tab("/")
  tab.set_frame_rate(5)
  tab.type("Tempo", "120")
  tab.type("Round", "8 beats")
  choose(tab, "Pip")
  for _ in 0..4 { tab.press_in("Beat 1", "down") }
  expect speeds(tab) == "0×1 60×7"
  tab.click("Play")

  // These are the middles of the seventh, eighth and ninth rounds, which last four seconds each.
  wait(22s)
  for doing in ["same pitch", "in step with Gran", "same pitch"] {
    wait(4s)
    expect tab.texts(css(".doing"))[3] == doing
  }
}
