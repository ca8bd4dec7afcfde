import test_tabs { css, open_tab, wait }

with test_tabs

test "the phrase is printed on the belt" {
  tab = open_tab("/")
  expect tab.texts(css(".label")).join("").replace(" ", "") == "THEMO-VINGWALK-WAYISEN-DING"
}

test "the walkway plays at its tempo, pauses, and goes back to the start" {
  tab = open_tab("/")
  tab.set_frame_rate(10)
  expect tab.texts(css(".clock")) == ["Round 1 · Beat 1 of 16"]
  tab.click("Play")

  // At 88 beats a minute, this is 18.3 beats.
  wait(12.5s)
  tab.click("Pause")
  wait(5s)
  expect tab.texts(css(".clock")) == ["Round 2 · Beat 3 of 16"]
  tab.click("Back to the start")
  expect tab.texts(css(".clock")) == ["Round 1 · Beat 1 of 16"]
  expect tab.attribute(css(".belt"), "transform") == "rotate(0.00)"
}
