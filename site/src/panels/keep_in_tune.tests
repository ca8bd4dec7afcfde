// The planner's "Keep in tune" switch, from the fields to the list and the saved song.
import test_tabs { BrowserTab, css, open_tab }
import ../helpers {
  UnopenedSpeakers, both_routine, choose, copied_link, fifth, fill_in, give, listed_plans, octave,
  offered_steps, open_earlier, open_just_gran, open_scene, speeds,
}
import ../rules/scenes { Scene }
import ../state/speakers { Speakers }

with test_tabs, Speakers = UnopenedSpeakers {}

const switch = "Keep in tune"
const tuned_octave = "{octave} in tune"

fn open_with_second_in_tune() -> BrowserTab {
  tab = open_just_gran()
  give(tab, "a fifth up", 1, 7)
  tab.click(switch)
  give(tab, "an octave down", 9, 15)
  tab
}

test "a fourth up gives up a beat to come back in tune, and one Undo takes the plan back" {
  tab = open_just_gran()
  fill_in(tab, "a fourth up", 1, 12)
  expect offered_steps(tab)[..3] == [
    "Beats 1–8: skip at 1⅓×: a fourth up",
    "Beats 9–10: dawdle at 0.12×: 37.2 semitones down",
    "Beat 11: dawdle at 0.10×: 39.9 semitones down",
  ]
  tab.click(switch)
  expect offered_steps(tab)[..3] == [
    "Beats 1–7: skip at 1⅓×: a fourth up",
    "Beats 8–10: ride: silent",
    "Beat 11: run at 1⅔×: a sixth up",
  ]
  tab.click("Give Mia this routine")
  expect speeds(tab) == "80×7 0×3 100×1 60×5"
  expect listed_plans(tab) == ["1. a fourth up from 1, meeting on 12 in tune"]
  tab.click("Undo")
  expect speeds(tab) == "60×16" and listed_plans(tab) == []
}

test "a way back that may run backward is kept in tune too" {
  tab = open_just_gran()
  fill_in(tab, "a major third up", 1, 13)
  tab.type("Way back", "may run backward")
  expect offered_steps(tab)[..2] == [
    "Beats 1–11: skip at 1¼×: a major third up",
    "Beat 12: run backward at 1.75×: reversed, 9.7 semitones up",
  ]
  tab.click(switch)
  tab.click("Give Mia this routine")
  expect speeds(tab) == "75×10 0×1 -30×1 60×4"
}

test "a minor third up gives up four beats" {
  tab = open_just_gran()
  fill_in(tab, "a minor third up", 1, 12)
  expect offered_steps(tab)[0] == "Beats 1–9: skip at 1⅕×: a minor third up"
  tab.click(switch)
  tab.click("Give Mia this routine")
  expect speeds(tab) == "72×5 45×5 75×1 60×5"
}

test "the switch belongs to the plan, and choosing a plan sets it" {
  tab = open_with_second_in_tune()
  expect speeds(tab) == both_routine and listed_plans(tab) == [fifth, tuned_octave]
  tab.click(css(".plan:first-child .choose"))
  expect not tab.is_checked(switch) and tab.is_disabled("Mia is doing this")
  tab.click(css(".plan:last-child .choose"))
  expect tab.is_checked(switch) and tab.is_disabled("Mia is doing this")
  choose(tab, "Theo")
  expect not tab.is_checked(switch)
}

test "a plan stays in tune through a link, a lower limit and a reload" {
  tab = open_with_second_in_tune()
  friend = open_tab(copied_link(tab), browser: "friend")
  friend.type("Speed limit", "1⅓×")
  expect speeds(friend) == "80×4 0×2 60×2 30×1 75×2 80×2 60×3"
  friend.reload()
  friend.type("Speed limit", "2×")
  expect speeds(friend) == both_routine and listed_plans(friend) == [fifth, tuned_octave]
}

test "an earlier song's plan is still in tune" {
  tab = open_with_second_in_tune()
  open_scene(tab, "One big chord")
  tab.reload()
  open_earlier(tab, "1. Please stand on the right")
  expect listed_plans(tab) == [fifth, tuned_octave] and tab.is_checked(switch)
}

test "the space bar flips the switch, which changes no plan until that's given" {
  tab = open_just_gran()
  give(tab, "a fifth up", 1, 7)
  tab.press_in(switch, "space")
  expect tab.is_checked(switch) and tab.is_visible("Play") and listed_plans(tab) == [fifth]
  tab.press_in("Give Mia this routine", "enter")
  expect speeds(tab) == "90×4 0×2 60×10" and listed_plans(tab) == ["{fifth} in tune"]
}

test "flipping the switch makes a plan of a drawn routine that matches the new offer" {
  tab = open_just_gran()
  fill_in(tab, "a fourth up", 1, 12)
  for beat in 1..=11 {
    (key, presses) = if beat <= 7 {
      ("up", 3)
    } else if beat <= 10 {
      ("down", 4)
    } else {
      ("up", 5)
    }

    for _ in 0..presses { tab.press_in("Beat {beat}", key) }
  }

  expect listed_plans(tab) == []
  tab.click(switch)
  expect listed_plans(tab) == ["1. a fourth up from 1, meeting on 12 in tune"]
  expect speeds(tab) == "80×7 0×3 100×1 60×5"
}

test "a meeting that can't be made in tune is refused, and the first that can is offered" {
  tab = open_just_gran()
  fill_in(tab, "a minor third up", 1, 3)
  expect tab.count(css(".refusal")) == 0
  tab.click(switch)
  expect tab.texts(css(".refusal"))
    == ["Mia can't sing that and reach Gran in tune by beat 3 without going backward or over 2×."]
  tab.click("Meet on beat 7 instead")
  tab.click("Give Mia this routine")
  expect speeds(tab) == "72×5 0×1 60×10"
}

test "the switch starts off, and is off in every scene" {
  tab = open_tab("/")
  expect not tab.is_checked(switch)
  tab.click(switch)
  open_scene(tab, each(Scene.all).title)
  for name in ["Mia", "Theo", "Juno", "Pip"] {
    choose(tab, name)
    expect not tab.is_checked(switch) and tab.count(css(".tuned")) == 0
  }
}

test "every surprise gives each child one plan that's in tune, and only named speeds" {
  set_time_limit(120s)
  named: List<Text> = [
    "120", "100", "90", "80", "75", "72", "60", "45", "40", "30", "0", "-30", "-60", "-90", "-120",
  ]
  tab = open_tab("/")
  for _ in 0..20 {
    tab.click("Surprise me")
    for name in ["Mia", "Theo", "Juno", "Pip"] {
      choose(tab, name)
      expect listed_plans(tab).map(plan => plan.ends_with(" in tune")) == [true]
      expect tab.is_checked(switch)
      expect speeds(tab).split(' ').list().all(run => named.has(run.cut_text("×").0))
    }
  }
}
