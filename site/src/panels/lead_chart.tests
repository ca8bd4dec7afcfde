import test_tabs { BrowserTab, css, open_tab, role, wait }
import ../helpers {
  UnopenedSpeakers, choose, draw_on, listed_plans, open_just_gran, open_with_two_plans, style_of,
}
import ../state/speakers { Speakers }

with test_tabs, Speakers = UnopenedSpeakers {}

test "the chart follows the chosen child away from Gran and back" {
  tab = open_tab("/")
  choose(tab, "Juno")
  tab.type("Speed limit", "1½×")
  tab.type("Round", "8 beats")

  // She rides for four beats, and then gains half a beat on each. Down the page is behind.
  expect tab.attribute(css(".chosen polyline"), "points")
    == "0,0 1,60 2,120 3,180 4,240 5,210 6,180 7,150 8,120"
  expect tab.texts(css(".ending"))
    == ["Juno ends this round 2 beats behind Gran, and goes on from there."]
  expect tab.count(css(".meeting")) == 0
  expect tab.count(css(".other")) == 2 and tab.count(css(".other.pip")) == 0
}

test "a child who's out of step drifts further each round" {
  tab = open_tab("/")
  tab.set_frame_rate(5)
  expect tab.texts(css(".ending")) == ["Mia is in step with Gran from beat 13."]
  expect (tab.attribute(css(".meeting"), "style") else "").contains("75%")
  tab.press_in("Beat 16", "up")
  expect tab.has_text(css(".ending"), " 0.2 beats ahead of Gran")
  tab.click("Go to beat 16")
  tab.click("Play")
  wait(2s)
  expect tab.has_text(css(".ending"), " 0.4 beats ahead of Gran")
}

test "a child who only walks never leaves Gran" {
  tab = open_tab("/")
  choose(tab, "Pip")
  tab.click("On the belt")
  expect tab.texts(css(".ending")) == ["Pip is in step with Gran all the way."]
}

test "a child who's off the belt is said to be, whatever their routine" {
  tab = open_tab("/")
  tab.press_in("Beat 1", "up")
  for name in ["Pip", "Mia", "Theo"] {
    choose(tab, name)
    if tab.is_checked("On the belt") { tab.click("On the belt") }
    expect tab.texts(css(".ending")) == ["{name} is off the belt."]
  }
}

test "a child who passes half a lap leaves by one seam and comes back by the other" {
  tab = open_tab("/")
  choose(tab, "Theo")
  expect tab.texts(css(".seam"))
    == ["half a lap: the same place as the bottom ↓", "half a lap: the same place as the top ↑"]
  expect (tab.attribute(css(".chosen polyline:first-child"), "points") else "").contains(" 8,-240 ")
  expect (tab.attribute(css(".chosen polyline:last-child"), "points") else "").contains(" 8,240 ")

  // So those points are an eighth of the chart from its top and its bottom.
  expect tab.attribute(css(".chart svg"), "viewBox") == "0 -320 16 640"
  chart = tab.bounding_box(css(".chart"))
  (top, bottom) = (tab.bounding_box(css(".seam.top")), tab.bounding_box(css(".seam.bottom")))
  expect (top.y + top.height - chart.y - chart.height / 8.0).abs() < 1.5
  expect (bottom.y - chart.y - chart.height * 7.0 / 8.0).abs() < 1.5
}

// How far across the chart each mark is.
fn marks(tab: BrowserTab) -> List<Text> {
  List.filled_by(tab.count(css(".meeting")), at => {
    style_of(tab, css(".chart div:nth-of-type({at + 1})"), "left")
  })
}

test "each planned meeting is marked, unless it doesn't happen" {
  tab = open_with_two_plans()
  expect marks(tab) == ["37.5%", "87.5%"] and tab.is_visible(role(:img, "Meets Gran on beat 15"))
  tab.type("Speed limit", "1⅓×")
  expect marks(tab) == ["87.5%"]
  tab.type("Speed limit", "2×")
  tab.type("Round", "12 beats")
  expect marks(tab) == ["50%", "91.67%"]
  tab.type("Round", "8 beats")
  expect marks(tab) == ["75%"]
}

test "meetings that drift are marked in the first round, and not in the second" {
  tab = open_with_two_plans()
  tab.set_frame_rate(5)
  tab.press_in("Beat 16", "down")
  expect marks(tab) == ["37.5%", "87.5%"]
  tab.click("Go to beat 16")
  tab.click("Play")
  wait(2s)
  expect marks(tab) == []
}

test "a child who gets back with no plan still has a mark" {
  tab = open_tab("/")
  choose(tab, "Pip")
  tab.press_in("Beat 1", "down")
  for _ in 0..2 { tab.press_in("Beat 2", "up") }
  expect marks(tab) == ["12.5%"]
}

test "a child who gets back just as the round ends has a mark at the chart's right edge" {
  tab = open_just_gran()
  draw_on(tab, 15, 0)
  draw_on(tab, 16, 10)
  expect tab.texts(css(".ending")) == ["Mia reaches Gran just as this round ends."]
  expect marks(tab) == ["100%"] and listed_plans(tab) == [] and tab.count(css(".misfit")) == 0
}
