import test_tabs { BrowserTab, css, open_tab, role, wait }
import ./helpers {
  NoSpeakers, UnopenedSpeakers, belt_print, choose, fifth, fill_in, give, listed_plans,
  offered_steps, open_just_gran, open_scene, open_with_two_plans,
}

with test_tabs, Speakers = UnopenedSpeakers {}

test "the phrase is printed on the belt" {
  tab = open_tab("/")
  expect belt_print(tab) == "THEMO-VINGWALK-WAYISEN-DING"
}

test "the README's example runs as it's shown" {
  tab = open_just_gran()
  expect belt_print(tab) == "PLEASESTANDONTHERIGHT"
  fill_in(tab, "a fifth up", 1, 7)
  expect offered_steps(tab) == [
    "Beats 1–4: run at 1½×: a fifth up",
    "Beats 5–6: ride: silent",
    "Beats 7–16: walk with Gran: in step",
  ]
  tab.click("Give Mia this routine")
  expect listed_plans(tab) == [fifth]
  tab.click("Start the walkway")
  for (beat, doing) in [(4, "a fifth up"), (5, "silent"), (7, "in step with Gran")] {
    tab.click("Go to beat {beat}")
    expect tab.texts(css(".doing"))[0] == doing
  }
}

test "the walkway plays at its tempo, pauses, and goes back to the start" {
  tab = open_tab("/")
  tab.set_frame_rate(10)
  expect tab.texts(css(".clock")) == ["Round 1 · Beat 1 of 16"]
  tab.click("Play")

  // At 88 beats a minute, this is 18.3 beats.
  wait(12.5s)
  tab.click("Pause")
  wait(5s)
  expect tab.texts(css(".clock")) == ["Round 2 · Beat 3 of 16"]
  tab.click("Back to the start")
  expect tab.texts(css(".clock")) == ["Round 1 · Beat 1 of 16"]
  expect tab.attribute(css(".belt"), "transform") == "rotate(-315.00)"
}

test "a browser with no sound says so, and the walkway still moves" with Speakers = NoSpeakers {} {
  tab = open_tab("/")
  expect tab.count(role(:alert)) == 0
  tab.click("Play")
  wait(1s)
  expect tab.has_text(role(:alert), "can't play the sound")
  expect tab.texts(css(".clock")) == ["Round 1 · Beat 2 of 16"]
}

test "the waveform on the belt has an outer and an inner edge, with 36 points a tile" {
  tab = open_tab("/")
  wait(1s)
  outline = tab.attribute(css(".waveform"), "d") else ""
  expect outline.count("M") == 2 and outline.count(",") == 2 * 36 * 8
}

test "the page fits a phone, even with the longest round and phrase" {
  tab = open_tab("/")
  tab.resize(360, 740)
  open_scene(tab, "Nearly there: a round")
  expect not tab.overflows_horizontally(css("html"))
}

test "nothing that someone presses at random breaks the page" {
  set_time_limit(180s)
  tab = open_tab("/")
  tab.set_frame_rate(2)
  tab.run_random_steps(80)
}

test "while the tempo is being dragged, the walkway keeps the pace of the tape that's sounding" {
  set_time_limit(120s)
  tab = open_tab("/")
  tab.set_frame_rate(10)
  wait(1s)
  tab.click("Play")

  // The slider never rests for long enough to make a new tape, so these are 4.4 beats at 88.
  for tempo in 111..=140 {
    tab.type("Tempo", "{tempo}")
    wait(100ms)
  }

  expect tab.texts(css(".clock")) == ["Round 1 · Beat 5 of 16"]

  // And these are seven more, at 140.
  wait(3.1s)
  expect tab.texts(css(".clock")) == ["Round 1 · Beat 12 of 16"]
}

test "on a small laptop, the first scene's planner shows its whole button, whatever it proposes" {
  set_time_limit(120s)
  tab = open_tab("/")
  tab.resize(1366, 768)
  choose(tab, each("Mia", "Theo", "Juno", "Pip"))
  tab.type("Speed limit", "2×")
  for harmony in tab.texts(css(".choices label:first-child option")) {
    tab.type("Harmony", harmony)
    button = tab.bounding_box(css(".adopt"))
    expect button.y + button.height - tab.bounding_box(css(".page")).y <= 768.0
  }
}

// These proposals have the most steps and the longest words.
test "on a small laptop, the planner shows its whole button below two plans" {
  set_time_limit(120s)
  tab = open_with_two_plans()
  tab.resize(1366, 768)
  tab.type("Speed limit", each("2×", "1⅓×"))
  tab.press_in("Beat 16", "up")
  for harmony in ["a major third up", "a minor third up", "reversed, an octave down"] {
    for (start, meeting) in [(3, 8), (2, 12), (4, 15)] {
      fill_in(tab, harmony, start, meeting)
      tab.type("Way back", "may run backward")
      button = tab.bounding_box(css(".adopt"))
      expect button.y + button.height - tab.bounding_box(css(".page")).y <= 768.0
    }
  }
}

// Mia has two plans that are in tune and don't fit, and is offered a way back at five speeds.
fn open_with_crowded_offer() -> BrowserTab {
  tab = open_just_gran()
  tab.type("Round", "24 beats")
  tab.press_in("Beat 1", "up")
  for _ in 0..5 { tab.press_in("Beat 2", "up") }
  tab.press_in("Beat 3", "down")
  tab.click("Keep in tune")
  give(tab, "an octave up", 4, 14)
  give(tab, "an octave up", 15, 23)
  tab.type("Speed limit", "1⅔×")
  fill_in(tab, "a fifth up", 4, 20)
  tab.type("Way back", "may run backward")
  tab
}

test "a way back at five speeds fits a small laptop with its button, and fits a phone" {
  set_time_limit(120s)
  tab = open_with_crowded_offer()
  tab.resize(1366, 768)
  expect tab.count(css(".steps li")) == 8 and tab.count(css(".tuned + .waits")) == 2
  button = tab.bounding_box(css(".adopt"))
  expect button.y + button.height - tab.bounding_box(css(".page")).y <= 768.0
  for (width, height) in [(1366, 768), (1130, 768), (390, 800)] {
    tab.resize(width, height)
    expect not tab.overflows_horizontally(css(".steps"))
      and not tab.overflows_horizontally(css(".heading"))
    sign = tab.bounding_box(css(".plan:last-child .waits"))
    expect sign.x + sign.width <= tab.bounding_box("Remove plan 2").x
  }

  tab.click("Keep in tune")
  expect not tab.is_checked("Keep in tune") and not tab.overflows_horizontally(css("html"))
}
