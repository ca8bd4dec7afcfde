import test_tabs { BrowserTab, css, open_tab }
import ../helpers {
  UnopenedSpeakers, choose, fill_in, listed_plans, offered_steps, open_just_gran,
  open_with_two_plans, speeds,
}
import ../state/speakers { Speakers }

with test_tabs, Speakers = UnopenedSpeakers {}

test "a proposal is spelled out, and changes nothing until it's taken up" {
  tab = open_tab("/")
  expect tab.is_disabled("Mia is doing this") and tab.count(css(".offered")) == 0
  tab.type("Harmony", "a fourth up")
  tab.type("Meet on beat", "9")

  // Six beats at 1⅓ cover the eight that Gran walks.
  expect offered_steps(tab) == [
    "Beats 1–6: skip at 1⅓×: a fourth up",
    "Beats 7–8: ride: silent",
    "Beats 9–16: walk with Gran: in step",
  ]
  expect speeds(tab) == "90×8 0×4 60×4"
  expect tab.count(css(".grid .offered")) == 16
  expect (tab.attribute(css(".chart .offered polyline"), "points") else "").contains(
    " 6,-120 7,-60 8,0 "
  )

  tab.click("Give Mia this routine")
  expect speeds(tab) == "80×6 0×2 60×8"
  expect tab.texts(css(".ending")) == ["Mia is in step with Gran from beat 9."]
  tab.click("Undo")
  expect speeds(tab) == "90×8 0×4 60×4"
}

test "a later start keeps the beats before it, and the way back may be backward" {
  tab = open_tab("/")
  choose(tab, "Juno")
  expect offered_steps(tab) == [
    "Beats 1–4: as now: kept from the grid",
    "Beats 5–11: run at 2×: an octave up",
    "Beat 12: run backward at 2×: reversed, an octave up",
    "Beats 13–16: walk with Gran: in step",
  ]
  tab.type("Way back", "forward only")
  tab.click("Give Juno this routine")
  expect speeds(tab) == "0×4 120×6 0×2 60×4"
}

test "a harmony that's over the speed limit is refused until the limit is raised" {
  tab = open_tab("/")
  choose(tab, "Pip")
  tab.type("Harmony", "an octave up")
  expect tab.texts(css(".refusal")) == ["That harmony takes 2× speed, and Pip's limit is 1½×."]
  expect tab.count(css(".adopt")) == 0
  tab.click("Raise the limit to 2×")
  tab.click("Give Pip this routine")
  expect speeds(tab) == "120×11 -120×1 60×4" and tab.is_checked("On the belt")
}

test "a meeting that's too soon is refused, and the first that works is offered" {
  tab = open_tab("/")
  choose(tab, "Theo")
  tab.type("Speed limit", "1¼×")
  tab.type("Meet on beat", "2")
  expect tab.texts(css(".refusal"))
    == ["Theo can't sing that and reach Gran by beat 2 without going backward or over 1¼×."]
  tab.click("Meet on beat 4 instead")
  tab.click("Give Theo this routine")
  expect speeds(tab) == "30×1 75×2 60×13"
}

test "a refusal with no later meeting to suggest gives advice, and has no button" {
  tab = open_just_gran()
  fill_in(tab, "a fifth up", 15, 16)
  tab.type("Way back", "may run backward")
  expect tab.texts(css(".answer p")) == [
    "Mia can't sing that and reach Gran by beat 16 without going over 2×.",
    "Try a harmony nearer the tune, an earlier start or a longer round.",
  ]
  expect tab.count(css(".planner button")) == 0
}

test "the start and the meeting stay in order, and inside the round" {
  tab = open_tab("/")
  tab.type("From beat", "15")
  expect offered_steps(tab).is_empty() and tab.has_text(css(".refusal"), "by beat 16")
  tab.type("Meet on beat", "5")
  expect (tab.value("From beat"), tab.value("Meet on beat")) == ("3", "4")
  tab.type("Meet on beat", "14")
  tab.type("Round", "8 beats")
  expect tab.value("Meet on beat") == "7"
}

test "a plan that relied on a lap is made afresh when the belt gets longer" {
  tab = open_tab("/")
  choose(tab, "Theo")
  expect speeds(tab) == "30×8 0×4 60×4"
  tab.type("Phrase on the belt", "la ".repeat(16))
  expect speeds(tab) == "30×8 120×4 60×4" and tab.has_text(css(".ending"), "from beat 13")
}

test "a routine that was changed by hand is left alone when the belt gets longer" {
  tab = open_tab("/")
  choose(tab, "Theo")
  tab.press_in("Beat 13", "up")
  tab.press_in("Beat 13", "up")
  tab.press_in("Beat 14", "down")
  tab.type("Phrase on the belt", "la ".repeat(16))
  expect speeds(tab) == "30×8 0×4 75×1 45×1 60×2"
  expect tab.has_text(css(".ending"), "half a lap from Gran")
  tab.click("Give Theo this routine")
  expect speeds(tab) == "30×8 120×4 60×4"
}

test "on a belt of any length, the plan that's offered is the one that's taken, and it gains a lap" {
  tab = open_tab("/")
  tiles = each(8, 12, 16)
  tab.type("Phrase on the belt", "la ".repeat(tiles))
  tab.type("Round", "20 beats")
  tab.type("Harmony", "an octave up")
  tab.type("Meet on beat", "{tiles + 1}")
  expect offered_steps(tab)[0] == "Beats 1–{tiles}: run at 2×: an octave up"
  tab.click("Give Mia this routine")
  expect speeds(tab) == "120×{tiles} 60×{20 - tiles}" and tab.count(css(".label")) == tiles
  tab.click("Go to beat {tiles + 1}")
  expect tab.attribute(css(".playhead.mia"), "d") == tab.attribute(css(".playhead.gran"), "d")
}

test "looking at another harmony doesn't cost a child their plan when the belt gets longer" {
  tab = open_tab("/")
  choose(tab, "Theo")
  tab.type("Harmony", "a fifth up")
  tab.type("Phrase on the belt", "la ".repeat(16))
  expect speeds(tab) == "30×8 120×4 60×4" and tab.has_text(css(".ending"), "from beat 13")
  expect tab.value("Harmony") == "90" and tab.is_enabled("Give Theo this routine")
}

test "a child who would have to go backward isn't said to be too slow" {
  tab = open_tab("/")
  tab.type("From beat", "9")
  tab.type("Meet on beat", "12")
  expect tab.texts(css(".refusal"))
    == ["Mia can't sing that and reach Gran by beat 12 without going backward or over 2×."]
  tab.type("Way back", "may run backward")
  expect offered_steps(tab)[3] == "Beat 11: run backward at 1½×: reversed, a fifth up"
}

test "a refusal names backward if that's all that stands in the way, and never if it's allowed" {
  tab = open_tab("/")
  choose(tab, each("Mia", "Theo"))
  start = each(1, 9)
  tab.type("From beat", "{start}")
  for meeting in start + 1..=start + 5 {
    tab.type("Meet on beat", "{meeting}")
    tab.type("Way back", "forward only")
    forward_only = tab.texts(css(".refusal"))
    tab.type("Way back", "may run backward")
    any_way = tab.texts(css(".refusal"))
    expect any_way.all(it => not it.contains("backward"))
    if any_way.is_empty() { expect forward_only.all(it => it.contains("backward")) }
  }
}

test "an offer names the plans that share a beat with it, and takes their place" {
  tab = open_with_two_plans()
  expect tab.count(css(".replaces")) == 0
  fill_in(tab, "an octave up", 7, 11)
  expect tab.texts(css(".replaces"))
    == ["Replaces plan 1 (a fifth up) and plan 2 (an octave down)."]
  tab.click("Give Mia this routine")
  expect speeds(tab) == "90×4 0×2 120×2 0×2 60×6"
  expect listed_plans(tab) == ["1. an octave up from 7, meeting on 11"]
}

test "an offer walks only until the next plan, and leaves that one be" {
  tab = open_with_two_plans()
  fill_in(tab, "an octave up", 1, 5)
  expect offered_steps(tab).last() == "Beats 5–8: walk with Gran: in step"
  expect tab.texts(css("#consequences"))
    == ["Replaces plan 1 (a fifth up). Later plans are worked out afresh."]
  tab.click("Give Mia this routine")
  expect speeds(tab) == "120×2 0×2 60×4 30×4 120×2 60×2"
  fill_in(tab, "same pitch", 6, 8)
  expect tab.count(css(".replaces")) == 0
  tab.click("Give Mia this routine")
  expect listed_plans(tab).size == 3
}

// It takes two suggestions to get this: a higher limit, and then a later meeting.
fn open_with_impossible_wish() -> BrowserTab {
  tab = open_just_gran()
  choose(tab, "Pip")
  fill_in(tab, "an octave up", 1, 2)
  tab
}

test "taking a suggestion puts the focus on the planner's next button" {
  tab = open_with_impossible_wish()
  tab.press_in("Raise the limit to 2×", "enter")
  expect tab.is_focused("Meet on beat 3 instead")
  tab.press("enter")
  expect tab.is_focused("Give Pip this routine") and listed_plans(tab) == []
  tab.press("enter")
  expect speeds(tab) == "120×1 0×1 60×14"
}

test "after a click on a suggestion, the space bar plays and gives nothing" {
  tab = open_with_impossible_wish()
  tab.click("Raise the limit to 2×")
  tab.click("Meet on beat 3 instead")
  tab.press("space")
  expect tab.is_visible("Pause") and listed_plans(tab) == []
}

test "a double click on a suggestion doesn't press the button that takes its place" {
  tab = open_with_impossible_wish()
  tab.resize(390, 800)
  tab.click("Raise the limit to 2×")
  tab.point_at("Meet on beat 3 instead", 40.0, 28.0)
  tab.double_click("Meet on beat 3 instead")
  expect tab.is_enabled("Give Pip this routine") and listed_plans(tab) == []
}

// Some of these end in an offer, some in a plan that was waiting, and some with no way back.
test "Enter on any of the planner's buttons does one thing, however it's held, and stays there" {
  set_time_limit(120s)
  tab = open_with_two_plans()
  tab.type("Speed limit", "1¼×")
  (start, meeting) = each((1, 2), (1, 7), (15, 16))
  fill_in(tab, each("a fifth up", "reversed, an octave up"), start, meeting)
  if each(false, true) { tab.click("Keep in tune") }
  button = css(".planner button:enabled")
  expect tab.count(button) == 1
  while tab.count(button) == 1 {
    before = tab.texts(css(".planner"))
    tab.focus(button)
    tab.key_down("enter")
    for _ in 0..3 { tab.key_repeat("enter") }
    tab.key_up("enter")
    expect tab.is_focused(if tab.count(button) == 1 { button } else { css(".planner") })
    tab.click("Undo")
    expect tab.texts(css(".planner")) == before
    tab.click("Redo")
  }
}
