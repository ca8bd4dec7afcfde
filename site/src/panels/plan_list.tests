import test_tabs { BrowserTab, css, open_tab }
import ../helpers {
  UnopenedSpeakers, both_routine, choose, copied_link, draw_on, fifth, give, listed_plans, octave,
  open_just_gran, open_scene, open_with_two_plans, speeds,
}
import ../state/speakers { Speakers }

with test_tabs, Speakers = UnopenedSpeakers {}

fn has_both(tab: BrowserTab) -> Bool {
  speeds(tab) == both_routine and listed_plans(tab) == [fifth, octave] and signs(tab) == []
}

fn signs(tab: BrowserTab) -> List<Text> { tab.texts(css(".kid.mia .misfit")) }

fn draw_ride(tab: BrowserTab, beat: Int) { draw_on(tab, beat, 10) }

fn draw_walk(tab: BrowserTab, beat: Int) { draw_on(tab, beat, 6) }

fn fields(tab: BrowserTab) -> List<Text> {
  [tab.value("Harmony"), tab.value("From beat"), tab.value("Meet on beat")]
}

test "plans are listed in order, whichever was given first" {
  expect has_both(open_with_two_plans())
  tab = open_tab("/", browser: "other")
  open_scene(tab, "Just Gran")
  expect tab.has_text(css(".plans"), "Mia has no plans.")
  give(tab, "an octave down", 9, 15)
  give(tab, "a fifth up", 1, 7)
  expect has_both(tab)
}

test "only the plan that's over the limit is marked, and it's back after a reload" {
  tab = open_with_two_plans()
  tab.type("Speed limit", "1⅓×")
  expect listed_plans(tab) == ["{fifth} doesn't fit", octave] and signs(tab) == ["plan doesn't fit"]
  expect speeds(tab) == "80×4 0×2 60×2 30×1 74×5 60×2"
  expect tab.texts(css(".ending")) == ["Mia is in step with Gran from beat 15."]
  tab.reload()
  tab.type("Speed limit", "2×")
  expect has_both(tab)
}

test "a short round shows the meeting in use, and a plan beyond it lasts through a link" {
  tab = open_with_two_plans()
  tab.type("Round", "12 beats")
  expect speeds(tab) == "90×4 0×2 60×2 30×2 120×1 60×1"
  expect listed_plans(tab) == [fifth, "2. an octave down from 9, meeting on 12"]
  tab.type("Round", "8 beats")
  expect speeds(tab) == "90×4 0×2 60×2" and listed_plans(tab) == [fifth, "{octave} doesn't fit"]
  friend = open_tab(copied_link(tab), browser: "friend")
  friend.type("Round", "16 beats")
  expect has_both(friend)
}

test "drawing between plans ends neither, and drawing over one ends it alone" {
  tab = open_with_two_plans()
  draw_ride(tab, 8)
  expect speeds(tab) == "90×4 0×2 60×1 0×1 30×3 120×2 90×1 60×2"
  expect listed_plans(tab) == [fifth, octave]
  tab.click("Undo")
  expect has_both(tab)
  draw_ride(tab, 2)
  expect speeds(tab) == "90×1 0×1 90×2 0×2 60×2 30×3 120×3 60×2"
  expect listed_plans(tab) == ["1. an octave down from 9, meeting on 15"]
}

test "a round that ends out of step says that the meetings drift, whoever is chosen" {
  tab = open_with_two_plans()
  draw_ride(tab, 16)
  expect listed_plans(tab) == [fifth, octave] and tab.has_text(css(".ending"), " 1 beat behind")
  choose(tab, "Theo")
  expect signs(tab) == ["meetings drift"]

  // Theo drifts too, but has no meetings.
  draw_ride(tab, 16)
  expect tab.count(css(".misfit")) == 1
  choose(tab, "Mia")
  tab.type("Speed limit", "1⅓×")
  expect signs(tab) == ["plan doesn't fit"]
  tab.type("Speed limit", "1½×")
  expect speeds(tab) == "90×4 0×2 60×2 30×3 90×3 60×1 0×1" and signs(tab) == ["meetings drift"]
  draw_walk(tab, 16)
  expect signs(tab) == [] and listed_plans(tab) == [fifth, octave]
}

test "a plan can be removed, chosen, or replaced by a surprise" {
  tab = open_with_two_plans()
  tab.click("Remove plan 1")
  expect speeds(tab) == "60×8 30×4 120×2 60×2" and listed_plans(tab).size == 1
  tab.click("Undo")
  tab.click(css(".plan:first-child .choose"))
  expect fields(tab) == ["90", "0", "6"] and tab.is_disabled("Mia is doing this") and has_both(tab)
  tab.click("Surprise me")
  expect listed_plans(tab).size == 1
}

test "an entrance can be reworked, and the meeting kept" {
  tab = open_tab("/")
  choose(tab, "Juno")
  draw_walk(tab, 4)
  expect speeds(tab) == "0×3 60×1 120×6 -30×2 60×4"
  expect listed_plans(tab) == ["1. an octave up from 5, meeting on 13"]
  expect tab.texts(css(".ending")) == ["Juno is in step with Gran from beat 13."]
}

test "a plan that's beyond the round is chosen as nearly as it can be, and can be removed" {
  tab = open_with_two_plans()
  tab.click(css(".plan:first-child .choose"))
  tab.type("Round", "8 beats")
  tab.click(css(".plan:last-child .choose"))
  expect fields(tab) == ["30", "6", "7"] and speeds(tab) == "90×4 0×2 60×2"
  tab.click("Remove plan 2")
  expect listed_plans(tab) == [fifth] and signs(tab) == [] and speeds(tab) == "90×4 0×2 60×2"
}

test "the list works by keyboard, and keeps the focus when a plan is removed" {
  tab = open_with_two_plans()
  tab.press_in(css(".plan:first-child .choose"), each("enter", "space"))
  expect fields(tab) == ["90", "0", "6"] and tab.is_visible("Play")
  expect tab.texts(css(".choose[aria-current=true] b")) == ["1. a fifth up"]
  tab.press("tab")
  tab.press("enter")
  expect listed_plans(tab).size == 1 and tab.is_focused(css(".plans"))
  tab.press("tab")
  tab.press("tab")
  tab.press("enter")
  expect speeds(tab) == "60×16" and tab.is_focused(css(".plans"))
}

test "a limit that replans a beat which has been played goes back to that beat" {
  tab = open_with_two_plans()
  tab.click("Go to beat 14")
  tab.type("Speed limit", "1½×")
  expect tab.texts(css(".clock")) == ["Round 1 · Beat 12 of 16"]
}

test "a routine that's drawn just as the planner proposes is listed as that plan" {
  tab = open_with_two_plans()
  tab.press_in("Beat 10", "up")
  expect listed_plans(tab) == [fifth] and tab.is_enabled("Give Mia this routine")
  tab.press_in("Beat 10", "down")
  expect has_both(tab) and tab.is_disabled("Mia is doing this")
}

test "six plans fit a phone, each with its sign and its button" {
  set_time_limit(120s)
  tab = open_just_gran()
  tab.type("Round", "24 beats")
  for start in 1..24 by 4 { give(tab, "a major third up", start, start + 3) }
  tab.type("Speed limit", "1×")
  tab.resize(390, 800)
  expect tab.count(css(".waits")) == 6 and not tab.overflows_horizontally(css("html"))
  for number in 1..=6 {
    button = tab.bounding_box("Remove plan {number}")
    sign = tab.bounding_box(css(".plan:nth-child({number}) .waits"))
    expect sign.x + sign.width <= button.x and button.x + button.width <= 390.0
  }
}
